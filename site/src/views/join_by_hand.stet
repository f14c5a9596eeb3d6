// For a flock that the suggestions miss, such as one that a party watched fly across the area.
import ../count
import ../rules/flocks { partners }
import ../rules/sightings { Sighting, SightingId }
import ../wording

pub view JoinByHand() {
  var first_id: Int? = none
  var second_id: Int? = none
  live first = count.book.sightings.first_where(seen => Int(seen.id) == @first_id)
  live others = if @first is some(seen) { partners(count.book, seen) } else { List<Sighting>() }
  live second = @others.first_where(seen => Int(seen.id) == @second_id)

  fn join() {
    one = @first?.id else return
    other = @second?.id else return
    if count.change(book => book.join(one, other)) { (@first_id, @second_id) = (none, none) }
  }

  <form class="sheet" on.submit={join()}>
    <h3>"Know of another?"</h3>
    <label>
      "This sighting"
      <SightingSelect
        among={count.book.sightings}
        chosen={edit @first_id}
        on.change={@second_id = none}
      />
    </label>
    if @first is not none and @others.is_empty() {
      <p class="muted">"No other party has a sighting that could still be joined to it."</p>
    }
    if not @others.is_empty() {
      <label>
        "was the same flock as" <SightingSelect among={@others} chosen={edit @second_id}/>
      </label>
      <button disabled={@second is none}>"Count them once"</button>
    }
  </form>
}

view SightingSelect(among: [Sighting], edit chosen: Int?, ...select) {
  <select value={edit @chosen} ...>
    <option value="">"Choose…"</option>
    for party in count.book.parties {
      theirs = among.filter(seen => seen.party == party.id)
      if theirs.is_empty() { continue }
      <optgroup label={party.name}>
        for seen in theirs {
          <option value="{Int(seen.id)}">
            "{seen.note.title()} ({wording.when_and_where(seen.note)})"
          </option>
        }
      </optgroup>
    }
  </select>
}
