import locale
import ../count
import ../rules/card { Card, minutes_apart }
import ../rules/card_answers { join_all, keep_all_apart }
import ../rules/flocks { birds_if_joined }
import ../rules/sightings { Sighting }
import ../rules/tally { birds_among }
import ../wording
import ./area_map { FlockMap }
import ./party_name { PartyName }

pub view SuggestionCard(card: Card) {
  members = card.members(count.book)
  titles = ([card.first] + card.others).map(seen => seen.note.title())

  <article class="sheet suggestion" aria-label={locale.list(titles)}>
    <FlockMap card={card}/>
    <div class="stack">
      <div class="reports">
        <Report seen={card.first}/>
        <div class="stack">
          for seen in card.others { <Report seen={seen}/> }
        </div>
      </div>
      <p class="closeness">{closeness(card)}</p>
      <div class="row">
        <button class="primary" on.click={count.change(book => join_all(edit book, card))}>
          "One flock: count {birds_if_joined(members).with_commas()}"
        </button>
        <button on.click={count.change(book => keep_all_apart(edit book, card))}>
          "Different birds: count {birds_among(members).with_commas()}"
        </button>
      </div>
    </div>
  </article>
}

view Report(seen: Sighting) {
  <div class="report">
    <PartyName party={count.book.party_of(seen)}/>
    <h3>{seen.note.title()}</h3>
    <small class="muted">
      {wording.when_and_where(seen.note)}
      if count.book.is_shared(seen) { " · already shared" }
    </small>
  </div>
}

fn closeness(card: Card) -> Text {
  (first, second) = (card.first.note, card.second().note)
  in_time = match minutes_apart(first, second) {
    none => "Seen on the same day"
    some(0) => "Seen at the same time"
    some(minutes) => "Seen within {minutes.with_noun("minute", "minutes")}"
  }

  match (first.place, second.place) {
    (some(here), some(there)) if here == there => "{in_time}, in the same place."
    (some(here), some(there)) => "{in_time}, {here.kilometers_to(there).to_fixed(1)} km apart."
    else => "{in_time}, on neighboring routes."
  }
}
