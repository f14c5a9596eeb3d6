import ../count
import ../rules/flocks { Pair, birds_if_apart, birds_if_joined }
import ../rules/sightings { Sighting }
import ../rules/suggestions { minutes_apart }
import ../wording
import ./area_map { FlockMap }
import ./party_name { PartyName }

pub view SuggestionCard(pair: Pair) {
  flocks = [pair.first.flock, pair.second.flock]

  <article
    class="sheet suggestion"
    aria-label="{pair.first.note.title()} and {pair.second.note.title()}"
  >
    <FlockMap first={pair.first} second={pair.second}/>
    <div class="stack">
      <div class="reports"><Report seen={pair.first}/><Report seen={pair.second}/></div>
      <p class="closeness">{closeness(pair)}</p>
      <div class="row">
        <button class="primary" on.click={join(pair)}>
          "One flock: count {birds_if_joined(count.book, flocks).with_commas()}"
        </button>
        <button on.click={keep_apart(pair)}>
          "Different birds: count {birds_if_apart(count.book, flocks).with_commas()}"
        </button>
      </div>
    </div>
  </article>
}

view Report(seen: Sighting) {
  <div class="report">
    <PartyName party={count.book.party_of(seen)}/>
    <h3>{seen.note.title()}</h3>
    <small class="muted">
      {wording.when_and_where(seen.note)}
      if count.book.members(seen.flock).size > 1 { " · already shared" }
    </small>
  </div>
}

fn closeness(pair: Pair) -> Text {
  (first, second) = (pair.first.note, pair.second.note)
  in_time = match minutes_apart(first, second) {
    none => "Seen on the same day"
    some(0) => "Seen at the same time"
    some(minutes) => "Seen within {minutes.with_noun("minute", "minutes")}"
  }

  match (first.place, second.place) {
    (some(here), some(there)) if here == there => "{in_time}, in the same place."
    (some(here), some(there)) => "{in_time}, {here.kilometers_to(there).to_fixed(1)} km apart."
    else => "{in_time}, on neighboring routes."
  }
}

fn join(pair: Pair) {
  _ = count.change(book => book.join(pair.first.id, pair.second.id))
}

fn keep_apart(pair: Pair) {
  count.change(book => book.keep_apart(pair.first.id, pair.second.id))
}
