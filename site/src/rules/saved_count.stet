// A notebook as it's kept in the browser or in a file.
part of notebook

// These are a Notebook's claims, apart from those on names. A count that breaks one can't be read.
pub type SavedCount {
  date: Date,
  leader: Text = "",
  is_example: Bool = false,
  parties: List<Party> = [],
  sightings: List<Sighting> = [],
  kept_apart: List<(SightingId, SightingId)> = [],
  next_id: Int = 1,
}
  claim every party in @parties { Int(party.id) < @next_id }
  claim every seen in @sightings { Int(seen.id) < @next_id and Int(seen.flock) < @next_id }
  // allow(slow-guard): An area has a few parties.
  claim every i, a in @parties {
    every j, b in @parties { i == j or a.id != b.id }
  }
  // allow(slow-guard): An area has some hundreds of sightings.
  claim every i, a in @sightings {
    every j, b in @sightings { i == j or a.id != b.id }
  }
  // allow(slow-guard): An area has a few parties.
  claim every seen in @sightings {
    any party in @parties { party.id == seen.party }
  }
  // allow(slow-guard): An area has some hundreds of sightings.
  claim every seen in @sightings { is_alone(seen, @sightings) or has_partner(seen, @sightings) }

pub SavedCount is Json

pub Notebook is StandIn {
  fn stand_in(self) -> SavedCount {
    SavedCount {
      date: @date,
      leader: @leader,
      is_example: @is_example,
      parties: @parties,
      sightings: @sightings,
      kept_apart: @kept_apart,
      next_id: @next_id,
    }
  }

  fn from_stand_in(take saved: SavedCount) -> Notebook? { Notebook.restore(saved) }
}

// A count whose names break the rules is mended, since refusing it would lose the day's work.
fn Notebook.restore(take saved: SavedCount) -> Notebook {
  // Only write-ins' names and flocks are ever mended, and only if some name breaks the rules.
  claim result.sightings.size == saved.sightings.size
  claim every i, was in saved.sightings { is_mended(was, result.sightings[i]) }
  claim if every a in saved.sightings {
    is_well_named(a.note.bird)
      and every b in saved.sightings { not names_clash(a.note.bird, b.note.bird) }
  } {
    result.stand_in() == saved
  }

  claim result.date == saved.date
    and result.leader == saved.leader
    and result.parties == saved.parties
    and result.kept_apart == saved.kept_apart

  SavedCount { date, leader, is_example, parties, sightings, kept_apart, next_id } = take saved
  birds = without_repeats(sightings.map(seen => seen.note.bird))
  if birds.all(bird => fits_among(bird, sightings)) {
    return Notebook { date, leader, is_example, parties, sightings, kept_apart, next_id }
  }

  // Each sighting starts out as "a bird", and is then corrected as the leader would correct it.
  unnamed = sightings.map(seen => Sighting {
    ..seen,
    note: Note { ..seen.note, bird: :unidentified(:bird) },
  })

  var book = Notebook { date, leader, is_example, parties, sightings: unnamed, kept_apart, next_id }
  for done, seen in sightings {
    invariant every i, was in sightings {
      book.sightings[i].id == was.id and book.sightings[i].party == was.party
    }

    invariant every i in 0..done { is_mended(sightings[i], book.sightings[i]) }

    _ = book.correct_one(seen.id, seen.party, seen.note)
  }

  book
}

spec fn is_mended(was: Sighting, now: Sighting) -> Bool {
  now == Sighting { ..was, flock: now.flock, note: Note { ..was.note, bird: now.note.bird } }
    and (now.note.bird == was.note.bird or not was.note.bird.is_on_checklist())
}

// Mending never touches a count that this page saved.
pub proof fn reads_back(book: Notebook) { claim Notebook.restore(book.stand_in()) == book }
