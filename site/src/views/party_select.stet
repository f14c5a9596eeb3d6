// The menu by which a sighting is moved. `chosen` is none if another tab has removed her choice.
import ../count
import ../rules/parties { Party }

pub view PartySelect(chosen: Party?, on.change: Party) {
  fn choose(id: Str) {
    on.change(count.book.parties.first_where(party => "{Int(party.id)}" == id) else return)
  }

  <label>
    "Party"
    <select value={chosen.map(party => "{Int(party.id)}") else ""} on.change={choose(value)}>
      if chosen is none { <option value="" disabled>"Choose…"</option> }
      if chosen is some(gone) and count.book.party(gone.id) is none {
        <option value="{Int(gone.id)}">{gone.name}</option>
      }
      for party in count.book.parties { <option value="{Int(party.id)}">{party.name}</option> }
    </select>
  </label>
  if chosen is none {
    <p class="danger" role="alert">"That party was removed in another tab. Choose another."</p>
  }
}
