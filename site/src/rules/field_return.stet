// The one return that all the parties' notes come to.
import ./birds { Bird }
import ./evidence { standing }
import ./notebook { Notebook }
import ./parties { Rate, per_hour }
import ./seasons { Season, usual_most }
import ./sightings { Note }
import ./species_count { species_among }
import ./tally { Tally, count_once }

// All the sightings that were put down under one name. `unconfirmed` says how many of those are.
pub data Line { key bird: Bird, tallies: List<Tally>, total: Int, unconfirmed: Int }

pub data FieldReturn {
  lines: List<Line>,
  species: List<Bird>,
  birds: Int,
  minutes: Int,
  birds_per_hour: Rate?,
}

pub fn compile(book: Notebook) -> FieldReturn {
  // Every sighting has a line, and the line of an unconfirmed one is marked.
  claim every seen in book.sightings {
    any line in result.lines { shows(line, seen.note, book.season()) }
  }

  // The lines add up to the total, which has each flock once, whether or not it was confirmed.
  claim result.birds == result.lines.sum(line => line.total)
  claim result.birds == count_once(book.sightings).sum(tally => tally.counted)
  claim result.species == species_among(book.sightings.map(seen => seen.note.bird))

  // The rate is the total over all the parties' hours, and any return that has birds has one.
  claim result.minutes == book.parties.sum(party => party.minutes())
  claim result.birds_per_hour == per_hour(result.birds, result.minutes)
  claim book.sightings.is_empty() or result.birds_per_hour is not none

  lines = lines_of(count_once(book.sightings), book.season())
  birds = lines.sum(line => line.total)
  minutes = minutes_of_effort(book)
  FieldReturn {
    lines,
    species: species_among(book.sightings.map(seen => seen.note.bird)),
    birds,
    minutes,
    birds_per_hour: per_hour(birds, minutes),
  }
}

fn lines_of(tallies: [Tally], season: Season) -> List<Line> {
  claim every tally in tallies {
    any line in result { shows(line, tally.seen.note, season) }
  }

  claim result.sum(line => line.total) == tallies.sum(tally => tally.counted)

  groups = tallies.group_by(tally => tally.seen.note.bird)
  proof sum_by_groups(tallies, tally => tally.seen.note.bird, groups, tally => tally.counted)
  lines = groups.map((bird, group) => line_for(bird, group, season))
  prove lines.map(line => line.total)
    == groups.entry_list().map(group => group.value.sum(tally => tally.counted))
  prove lines.sum(line => line.total) == tallies.sum(tally => tally.counted)
  lines.sorted_by(line => line.bird.guide_order())
}

fn line_for(bird: Bird, tallies: [Tally], season: Season) -> Line {
  Line {
    bird,
    tallies: copy tallies,
    total: tallies.sum(tally => tally.counted),
    unconfirmed: tallies.count(tally => standing(tally.seen.note, season) == :unconfirmed),
  }
}

spec fn shows(line: Line, note: Note, season: Season) -> Bool {
  line.bird == note.bird and (standing(note, season) != :unconfirmed or line.unconfirmed > 0)
}

fn minutes_of_effort(book: Notebook) -> Int {
  claim result >= book.parties.size

  book.parties.sum(party => party.minutes())
}

// The birds that the parties wrote down, before any flock was counted once.
pub fn Line.reported(self) -> Int { @tallies.sum(tally => tally.seen.note.count) }

// How many species would be left if every unconfirmed rarity were turned down.
pub fn species_without_doubt(book: Notebook) -> Int {
  season = book.season()
  notes = book.sightings.map(seen => seen.note)
  trusted =
    notes.filter(note => usual_most(note.bird, season) > 0 or standing(note, season) == :described)
  species_among(trusted.map(note => note.bird)).size
}
