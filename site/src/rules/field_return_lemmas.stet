// Carries what a line says of its tallies over to the sightings that they came from.
part of field_return

proof fn figures_follow(line: Line, tallies: [Tally], sightings: [Sighting], season: Season) {
  require is_permutation(tallies.map(tally => tally.seen), sightings)
  require sums_up(line, tallies, season)
  claim has_figures_of(line, sightings, season)

  counted = tallies.map(tally => tally.seen)
  prove line.tallies.sum(tally => tally.seen.note.count) == written_down(line.bird, counted)
  prove line.tallies.size == counted.count(seen => seen.note.bird == line.bird)
  prove line.unconfirmed == tallies.count(
    tally => tally.seen.note.bird == line.bird and standing(tally.seen.note, season) == :unconfirmed
  )
  prove has_figures_of(line, counted, season)
}

proof fn total_follows(line: Line, tallies: [Tally], sightings: [Sighting], season: Season) {
  require is_permutation(tallies.map(tally => tally.seen), sightings)
  require sums_up(line, tallies, season) and has_figures_of(line, sightings, season)
  require every tally in tallies {
    0 <= tally.counted <= tally.seen.note.count
      and (tally.counted == tally.seen.note.count
        or sightings.count(seen => seen.flock == tally.seen.flock) != 1)
  }

  claim total_fits(line, sightings)

  prove every tally in line.tallies { tallies.has(tally) and tally.seen.note.bird == line.bird }
  prove every tally in tallies { sightings.has(tally.seen) }

  if is_never_shared(line.bird, sightings) {
    sum_same(line.tallies, tally => tally.counted, tally => tally.seen.note.count)
  }
}

proof fn marks_follow(tallies: [Tally], sightings: [Sighting], season: Season) {
  require is_permutation(tallies.map(tally => tally.seen), sightings)
  claim tallies.sum(tally => mark_on(tally.seen, season))
    == sightings.count(seen => standing(seen.note, season) == :unconfirmed)

  permutation_sum(tallies.map(tally => tally.seen), sightings, seen => mark_on(seen, season))
}

proof fn names_follow(lines: [Line], tallies: [Tally], sightings: [Sighting], season: Season) {
  require is_permutation(tallies.map(tally => tally.seen), sightings)
  require every tally in tallies {
    any line in lines { shows(line, tally.seen.note, season) }
  }

  require every line in lines { line.tallies.size > 0 and sums_up(line, tallies, season) }
  claim every seen in sightings {
    any line in lines { shows(line, seen.note, season) }
  }

  claim every line in lines {
    any seen in sightings { seen.note.bird == line.bird }
  }

  prove every line in lines {
    tallies.has(line.tallies[0]) and line.tallies[0].seen.note.bird == line.bird
  }
}

proof fn species_follow(lines: [Line], sightings: [Sighting], species: [Bird]) {
  require species == species_among(sightings.map(seen => seen.note.bird))
  require every seen in sightings {
    any line in lines { line.bird == seen.note.bird }
  }

  require every line in lines {
    any seen in sightings { seen.note.bird == line.bird }
  }

  claim every bird in species {
    any line in lines { counted_as(line.bird) == bird }
  }

  claim every line in lines {
    species.has(counted_as(line.bird)) != is_covered(line.bird, species)
  }

  reported = sightings.map(seen => seen.note.bird)
  prove every line in lines {
    species.has(counted_as(line.bird)) != is_covered(line.bird, species)
  } by {
    overlooks_nothing(line.bird, reported, species)
  }
}

// The marks and the species come from the notes, whichever party or flock has them.
proof fn same_notes(before: [Sighting], after: [Sighting], season: Season) {
  require after.size == before.size and every i, was in before { after[i].note == was.note }
  claim after.filter(seen => not is_doubted(seen.note, season)).map(seen => seen.note.bird)
    == before.filter(seen => not is_doubted(seen.note, season)).map(seen => seen.note.bird)
  claim every line: Line {
    has_figures_of(line, after, season) == has_figures_of(line, before, season)
  }

  if before.size > 0 { same_notes(before[1..], after[1..], season) }
}

// Each species has one of its own under the new name, so there are at least as many.
proof fn no_species_is_lost(before: [Bird], after: [Bird], from: Bird, to: Bird) {
  require not from.is_on_checklist()
    and not to.is_on_checklist()
    and parent_of(from) == parent_of(to)
  require every bird in before { not to.includes(bird) }
  require after.size == before.size
    and every i, bird in before { after[i] == bird_after(bird, from, to) }
  claim species_among(before).size <= species_among(after).size

  (earlier, later) = (species_among(before), species_among(after))
  prove every bird in before {
    counted_as(bird_after(bird, from, to)) == bird_after(counted_as(bird), from, to)
  }

  prove every bird in before { bird_after(bird, from, to).group() == bird.group() }
  prove every bird in earlier { not to.includes(bird) }
  prove every bird in earlier { later.has(bird_after(bird, from, to)) }

  // No two species become one, since no bird had the new name.
  prove earlier.all_distinct(bird => bird_after(bird, from, to))
  pigeonhole(earlier, bird => bird_after(bird, from, to), later)
}
