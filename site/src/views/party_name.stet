import ../count
import ../rules/parties { Party }

// A party's name, with a dot in the color of its route.
pub view PartyName(party: Party) {
  <span class="party-name party-{count.color_of(party.id)}">{party.name}</span>
}
