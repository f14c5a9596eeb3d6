// The return, as it's shown and printed.
import locale
import ../count
import ../rules/evidence { Unusual }
import ../rules/field_return { species_without_doubt }
import ../wording
import ./effort_table { EffortTable }
import ./masthead { Totals }
import ./species_table { SpeciesTable }
import ./standing_badge { StandingBadge }

pub view ReturnSheet() {
  <article class="sheet return">
    <header>
      <h2>"Tern Hollow {count.season.name} bird count"</h2>
      <p class="muted">
        {locale.date(count.book.date, :long)}
        if not count.book.leader.is_blank() { " · Area leader: {count.book.leader}" }
      </p>
      <Totals/>
      <Caveats/>
    </header>
    <SpeciesTable/>
    if not count.unusual.is_empty() {
      <h3>"Unusual sightings"</h3>
      <ul class="accounts">
        for unusual in count.unusual key unusual.seen.id { <Account unusual={unusual}/> }
      </ul>
    }
    if not count.shared.is_empty() {
      <h3>"Flocks counted once"</h3>
      <ul class="shared">
        for flock in count.shared {
          <li>
            <strong>{wording.counted_as_one(flock)}</strong>
            <small class="muted">{wording.who_saw(flock, count.book)}</small>
          </li>
        }
      </ul>
    }
    <h3>"Effort"</h3>
    <EffortTable/>
  </article>
}

view Caveats() {
  live sure = species_without_doubt(count.book).size

  <p class="caveats muted">
    if count.unconfirmed > 0 {
      "The totals include {count.unconfirmed.with_noun("unconfirmed sighting", "unconfirmed sightings")}. "
    }
    if @sure < count.sheet.species.size {
      "Without the unconfirmed rarities there would be {@sure} species. "
    }
    if count.suggestions.any(card => card.is_mixed()) {
      "{count.suggestions.size.with_noun("flock", "flocks")} may still be counted twice."
    } else if not count.suggestions.is_empty() {
      "{count.suggestions.size.with_noun("pair of sightings", "pairs of sightings")} may still be counted twice."
    }
  </p>
}

view Account(unusual: Unusual) {
  note = unusual.seen.note

  <li>
    <strong>"{note.title()} "</strong>
    <StandingBadge note={note}/>
    <small class="muted">
      "{wording.why_unusual(unusual.surprise, count.season)}. "
      "{count.book.party_of(unusual.seen).name}, {wording.when_and_where(note)}."
      if note.details.has_photo { " There's a photo or a recording." }
    </small>
    if not unusual.description().is_blank() { <blockquote>{unusual.description()}</blockquote> }
  </li>
}
