import ../count
import ../rules/evidence { standing }
import ../rules/sightings { Note }

pub view StandingBadge(note: Note) {
  match standing(note, count.season) {
    :ordinary => {}
    :described => <span class="badge success">"Described"</span>
    :unconfirmed => <span class="badge warning">"Unconfirmed"</span>
  }
}
