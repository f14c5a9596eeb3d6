// The one return that all the parties' notes come to.
import ./birds { Bird, Species }
import ./evidence { has_words, standing }
import ./notebook { Notebook, bird_after, is_only_moved, is_only_respelled }
import ./one_name { have_own_names, names_carry_over }
import ./parties { PartyId, Rate, per_hour }
import ./seasons { Season, usual_most }
import ./sightings { Note, Sighting, SightingId }
import ./species_count { counted_as, is_covered, overlooks_nothing, species_among }
import ./tally { Tally, count_once }
import ./write_ins { parent_of }

part field_return_lemmas

// All the sightings that were put down under one name. `unconfirmed` says how many of those are.
pub data Line { key bird: Bird, tallies: List<Tally>, total: Int, unconfirmed: Int }

pub type FieldReturn {
  pub readonly lines: List<Line>,
  pub readonly species: List<Bird>,
  pub readonly birds: Int,
  pub readonly minutes: Int,
  pub readonly birds_per_hour: Rate?,
}
  // The lines add up to the total.
  claim @birds == @lines.sum(line => line.total)
  // Each species is listed once, and has a line to show for it.
  claim every i, a in @species {
    every j, b in @species { i == j or a != b }
  }
  claim every bird in @species {
    any line in @lines { counted_as(line.bird) == bird }
  }
  // A line only goes without a species if it's unidentified, and some kind of it was counted.
  claim every line in @lines {
    @species.has(counted_as(line.bird)) != is_covered(line.bird, @species)
  }

pub fn compile(book: Notebook) -> FieldReturn {
  // Every sighting has a line, and the line of an unconfirmed one is marked.
  claim every seen in book.sightings {
    any line in result.lines { shows(line, seen.note, book.season()) }
  }

  // There's one line for each name that was reported, and no other line.
  claim every line in result.lines {
    any seen in book.sightings { seen.note.bird == line.bird }
  }

  claim every i, a in result.lines {
    every j, b in result.lines { i == j or a.bird != b.bird }
  }

  // A line's figures come from the sightings under its name, and from no others.
  claim every line in result.lines { has_figures_of(line, book.sightings, book.season()) }
  claim every line in result.lines {
    line.total == count_once(book.sightings)
      .filter(tally => tally.seen.note.bird == line.bird)
      .sum(tally => tally.counted)
  }

  // The marks add up to the number of unconfirmed sightings, which the return also gives.
  claim result.lines.sum(line => line.unconfirmed)
    == book.sightings.count(seen => standing(seen.note, book.season()) == :unconfirmed)

  // No line has more birds than were written down, and only a shared flock makes it have fewer.
  claim every line in result.lines { total_fits(line, book.sightings) }

  // No write-in that's counted has an uncertain name, a checklist name or another's name.
  claim have_own_names(result.species)

  // The total has each flock once, whether or not it was confirmed.
  claim result.birds == count_once(book.sightings).sum(tally => tally.counted)
  claim result.species == species_among(book.sightings.map(seen => seen.note.bird))

  // The rate is the total over all the parties' hours, and any return that has birds has one.
  claim result.minutes == book.parties.sum(party => party.minutes())
  claim result.birds_per_hour == per_hour(result.birds, result.minutes)
  claim book.sightings.is_empty() or result.birds_per_hour is not none

  tallies = count_once(book.sightings)
  lines = lines_of(tallies, book.season())
  proof names_follow(lines, tallies, book.sightings, book.season())
  prove every line in lines { has_figures_of(line, book.sightings, book.season()) } by {
    figures_follow(line, tallies, book.sightings, book.season())
  }

  prove every line in lines { total_fits(line, book.sightings) } by {
    total_follows(line, tallies, book.sightings, book.season())
  }

  proof marks_follow(tallies, book.sightings, book.season())
  species = species_among(book.sightings.map(seen => seen.note.bird))
  proof species_follow(lines, book.sightings, species)
  proof names_carry_over(book.sightings, species)
  birds = lines.sum(line => line.total)
  minutes = minutes_of_effort(book)
  FieldReturn { lines, species, birds, minutes, birds_per_hour: per_hour(birds, minutes) }
}

// A move alone changes no species, no hours and no unconfirmed mark.
pub proof fn move_is_harmless(before: Notebook, after: Notebook, id: SightingId, party: PartyId) {
  require is_only_moved(before, after, id, party)
  claim compile(after).species == compile(before).species
  claim species_without_doubt(after) == species_without_doubt(before)
  claim after.parties == before.parties and compile(after).minutes == compile(before).minutes
  claim every i, was in before.sightings {
    standing(after.sightings[i].note, after.season()) == standing(was.note, before.season())
  }

  claim every was in compile(before).lines {
    every now in compile(after).lines {
      if now.bird == was.bird {
        now.unconfirmed == was.unconfirmed and now.tallies.size == was.tallies.size
      }
    }
  }

  same_notes(before.sightings, after.sightings, before.season())
}

// A new spelling alone changes no unconfirmed mark, and not the number of species.
pub proof fn respelling_is_harmless(before: Notebook, after: Notebook, from: Bird, to: Bird) {
  require is_only_respelled(before, after, from, to)
  claim compile(after).species.size == compile(before).species.size
  claim every i, was in before.sightings {
    standing(after.sightings[i].note, after.season()) == standing(was.note, before.season())
  }

  earlier = before.sightings.map(seen => seen.note.bird)
  later = after.sightings.map(seen => seen.note.bird)
  no_species_is_lost(earlier, later, from, to)
  no_species_is_lost(later, earlier, to, from)
}

fn lines_of(tallies: [Tally], season: Season) -> List<Line> {
  claim every tally in tallies {
    any line in result { shows(line, tally.seen.note, season) }
  }

  claim result.sum(line => line.total) == tallies.sum(tally => tally.counted)
  claim result.sum(line => line.unconfirmed) == tallies.sum(tally => mark_on(tally.seen, season))
  claim every i, a in result {
    every j, b in result { i == j or a.bird != b.bird }
  }

  claim every line in result { line.tallies.size > 0 and sums_up(line, tallies, season) }

  groups = tallies.group_by(tally => tally.seen.note.bird)
  proof sum_by_groups(tallies, tally => tally.seen.note.bird, groups, tally => tally.counted)
  lines = groups.map((bird, group) => line_for(bird, group, season))
  prove lines.map(line => line.total)
    == groups.entry_list().map(group => group.value.sum(tally => tally.counted))
  prove lines.sum(line => line.total) == tallies.sum(tally => tally.counted)
  proof sum_by_groups(
    tallies,
    tally => tally.seen.note.bird,
    groups,
    tally => mark_on(tally.seen, season),
  )
  prove lines.map(line => line.unconfirmed)
    == groups.entry_list().map(group => group.value.sum(tally => mark_on(tally.seen, season)))
  prove lines.sum(line => line.unconfirmed) == tallies.sum(tally => mark_on(tally.seen, season))
  lines.sorted_by(line => line.bird.guide_order())
}

fn line_for(bird: Bird, tallies: [Tally], season: Season) -> Line {
  Line {
    bird,
    tallies: copy tallies,
    total: tallies.sum(tally => tally.counted),
    unconfirmed: tallies.count(tally => standing(tally.seen.note, season) == :unconfirmed),
  }
}

spec fn shows(line: Line, note: Note, season: Season) -> Bool {
  line.bird == note.bird and (standing(note, season) != :unconfirmed or line.unconfirmed > 0)
}

spec fn mark_on(seen: Sighting, season: Season) -> Int {
  Int(standing(seen.note, season) == :unconfirmed)
}

spec fn sums_up(line: Line, tallies: [Tally], season: Season) -> Bool {
  line.tallies == tallies.filter(tally => tally.seen.note.bird == line.bird)
    and line.total == line.tallies.sum(tally => tally.counted)
    and line.unconfirmed
      == line.tallies.count(tally => standing(tally.seen.note, season) == :unconfirmed)
}

// These are the figures in "Reported" and in "Unconfirmed: 1 of 2 sightings".
spec fn has_figures_of(line: Line, sightings: [Sighting], season: Season) -> Bool {
  line.tallies.sum(tally => tally.seen.note.count) == written_down(line.bird, sightings)
    and line.tallies.size == sightings.count(seen => seen.note.bird == line.bird)
    and line.unconfirmed == sightings.count(
      seen => seen.note.bird == line.bird and standing(seen.note, season) == :unconfirmed
    )
}

spec fn total_fits(line: Line, sightings: [Sighting]) -> Bool {
  reported = written_down(line.bird, sightings)
  if is_never_shared(line.bird, sightings) {
    line.total == reported
  } else {
    0 <= line.total <= reported
  }
}

spec fn written_down(bird: Bird, sightings: [Sighting]) -> Int {
  sightings.sum(seen => if seen.note.bird == bird { seen.note.count } else { 0 })
}

spec fn is_never_shared(bird: Bird, sightings: [Sighting]) -> Bool {
  every seen in sightings {
    seen.note.bird != bird or sightings.count(other => other.flock == seen.flock) == 1
  }
}

fn minutes_of_effort(book: Notebook) -> Int {
  claim result >= book.parties.size
  claim book.sightings.is_empty() or result > 0

  book.parties.sum(party => party.minutes())
}

// The birds that the parties wrote down, before any flock was counted once.
pub fn Line.reported(self) -> Int { @tallies.sum(tally => tally.seen.note.count) }

// The species that would be left if every unconfirmed rarity were turned down.
pub fn species_without_doubt(book: Notebook) -> List<Bird> {
  spec accepted = book.sightings.filter(seen => not is_doubted(seen.note, book.season()))
  claim result == species_among(accepted.map(seen => seen.note.bird))

  // One accepted sighting keeps a species in, and a number that's in doubt never takes one out.
  claim every species: Species {
    result.has(:species(species)) == any seen in book.sightings {
      seen.note.bird.known_species() == species and not is_doubted(seen.note, book.season())
    }
  }

  season = book.season()
  trusted = book.sightings.filter(
    seen => usual_most(seen.note.bird, season) > 0 or standing(seen.note, season) == :described
  )

  prove trusted == accepted
  species_among(trusted.map(seen => seen.note.bird))
}

spec fn is_doubted(note: Note, season: Season) -> Bool {
  usual_most(note.bird, season) == 0 and not has_words(note.details.marks)
}
