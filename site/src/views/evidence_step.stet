import icons { Icon }
import ../count
import ../rules/evidence { Unusual }
import ../rules/sightings { Details, Sighting }
import ../wording
import ./description { Description }
import ./party_name { PartyName }
import ./season_chart { SeasonChart }
import ./standing_badge { StandingBadge }

pub view EvidenceStep() {
  <header class="step-heading">
    <hgroup>
      <h2>"What needs a few words"</h2>
      <p>
        "These are unusual for {count.season.name}. Any without a description stay in the return, marked as unconfirmed."
      </p>
    </hgroup>
  </header>
  if count.unusual.is_empty() {
    <div class="sheet empty">
      <Icon name={icons.feather}/>
      <h3>"Nothing out of the ordinary"</h3>
      <p>"Rare birds and surprising numbers will be listed here."</p>
    </div>
  }
  <div class="cards">
    for unusual in count.unusual key unusual.seen.id { <EvidenceCard unusual={unusual}/> }
  </div>
}

view EvidenceCard(unusual: Unusual) {
  note = unusual.seen.note

  <article class="sheet stack evidence" aria-label={note.title()}>
    <header>
      <StandingBadge note={note}/>
      <h3>{note.title()}</h3>
      <p class="muted">
        <PartyName party={count.book.party_of(unusual.seen)}/> " · {wording.when_and_where(note)}"
      </p>
    </header>
    <SeasonChart bird={note.bird} seen={note.count}/>
    <h4>{wording.why_unusual(unusual.surprise, count.season)}</h4>
    <Description
      surprise={unusual.surprise}
      details={note.details}
      on.change={describe(unusual.seen, value)}
    />
  </article>
}

// Only typing runs together, so the photo's tick is an Undo of its own.
fn describe(seen: Sighting, details: Details) {
  id = seen.id
  field: Text? = if details.has_photo == seen.note.details.has_photo {
    "details of {Int(id)}"
  } else {
    none
  }

  count.change(book => book.describe(id, details), field: field)
}
