// Phrases that the screen and the downloaded return share.
import locale
import ./rules/birds { Bird }
import ./rules/evidence { Surprise }
import ./rules/field_return { FieldReturn, Line }
import ./rules/flocks { Flock }
import ./rules/notebook { Notebook }
import ./rules/parties { Party, Rate }
import ./rules/seasons { Season }
import ./rules/sightings { Note }
import ./rules/species_count { counted_as, is_kind_of }

pub fn hours(minutes: Int) -> Text {
  if minutes % 60 == 0 { return "{minutes / 60} h" }
  if minutes < 60 { "{minutes} min" } else { "{minutes / 60} h {minutes % 60} min" }
}

pub fn rate(per_hour: Rate?) -> Text {
  if per_hour is some(birds) { "{birds}" } else { "–" }
}

pub fn unconfirmed_mark(line: Line) -> Text {
  claim result.is_empty() == (line.unconfirmed == 0)

  if line.unconfirmed == 0 { return "" }
  if line.unconfirmed == line.tallies.size { return "Unconfirmed" }
  "Unconfirmed: {line.unconfirmed} of {line.tallies.size} sightings"
}

// Says what a name that isn't a plain species does to the number of species.
pub fn species_remark(bird: Bird, sheet: FieldReturn) -> Text {
  // A line says that it adds a species exactly when it does.
  claim if bird is :unidentified(group) and any line in sheet.lines { line.bird == bird } {
    (result == "Adds a species: no {group.name} was identified") == sheet.species.has(bird)
  }

  match bird {
    :species(_) => ""
    :subspecies(_, _) => "Counts as {counted_as(bird).title()}"
    :unidentified(group) => match sheet.species.first_where(other => is_kind_of(other, bird)) {
      some(kind) => "Adds no species: may be {kind.title()}"
      none => "Adds a species: no {group.name} was identified"
    }
  }
}

pub fn route(party: Party) -> Text { party.route.map(stop => "{stop.title}").join(" → ") }

pub fn day_out(party: Party) -> Text {
  span = "{locale.time(party.start)} to {locale.time(party.finish)}"
  if party.rest == 0 { span } else { "{span}, less {hours(party.rest)}" }
}

pub fn why_unusual(surprise: Surprise, season: Season) -> Text {
  match surprise {
    :rare => "Rare here in {season.name}"
    :high_count(usual) =>
      "A high count for {season.name}, when up to {usual.with_commas()} is usual"
  }
}

pub fn when_and_where(note: Note) -> Text {
  match (note.time, note.place) {
    (some(moment), some(place)) => "{locale.time(moment)}, {place.title}"
    (some(moment), none) => locale.time(moment)
    (none, some(place)) => place.title
    (none, none) => "no time or place"
  }
}

// For example, "48 Herring Gull and 12 Unidentified gull".
pub fn counted_as_one(flock: Flock) -> Text {
  names = flock.tallies.filter(tally => tally.counted > 0).group_by(tally => tally.seen.note.bird)
  locale.list(
    names.map(
      (bird, tallies) => "{tallies.sum(tally => tally.counted).with_commas()} {bird.title()}"
    )
  )
}

pub fn who_saw(flock: Flock, book: Notebook) -> Text {
  flock.tallies
    .group_by(tally => tally.seen.party)
    .map((_, theirs) => {
      notes = locale.list(theirs.map(tally => tally.seen.note.title()))
      "{book.party_of(theirs[0].seen).name} saw {notes}."
    })
    .join(" ")
}
