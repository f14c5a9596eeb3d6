// The leader's decisions, each of which can be taken back.
import ../count
import ../rules/flocks { Flock, different_birds }
import ../rules/sightings { Sighting }
import ../wording
import ./party_name { PartyName }

pub view SettledFlocks() {
  live separate = different_birds(count.book)

  <section class="sheet" tabindex="-1">
    <h3>"Settled"</h3>
    if count.shared.is_empty() and @separate.is_empty() {
      <p class="muted">"Your decisions will be listed here."</p>
    }
    for flock in count.shared { <SharedFlock flock={flock}/> }
    for pair in @separate key (pair.first.id, pair.second.id) {
      (first, second) = (pair.first, pair.second)
      <div class="decision">
        <div class="member">
          <h4>"Different birds"</h4>
          <button
            class="link"
            aria-label="Reconsider {first.note.title()} and {second.note.title()}"
            on.click={count.change(book => book.reconsider(first.id, second.id))}
          >
            "Reconsider"
          </button>
        </div>
        <Member seen={first}/>
        <Member seen={second}/>
      </div>
    }
  </section>
}

view SharedFlock(flock: Flock) {
  <div class="decision">
    <h4>"One flock: {wording.counted_as_one(flock)}"</h4>
    for tally in flock.tallies key tally.seen.id {
      seen = tally.seen
      <Member seen={seen}>
        <button
          class="link"
          aria-label="Split off {seen.note.title()}, {count.book.party_of(seen).name}"
          on.click={count.change(book => book.leave_flock(seen.id))}
        >
          "Split off"
        </button>
      </Member>
    }
  </div>
}

view Member(seen: Sighting, children: view()) {
  <div class="member">
    <span class="muted">
      <PartyName party={count.book.party_of(seen)}/> ", {seen.note.title()}"
    </span>
    children()
  </div>
}
