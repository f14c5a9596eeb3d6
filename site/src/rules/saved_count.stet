// A notebook as it's kept in the browser or in a file.
part of notebook

// These are a Notebook's claims, apart from those on names. A count that breaks one can't be read.
pub type SavedCount {
  date: Date,
  leader: Text = "",
  is_example: Bool = false,
  parties: List<Party> = [],
  sightings: List<Sighting> = [],
  kept_apart: List<(SightingId, SightingId)> = [],
  next_id: Int = 1,
}
  claim every party in @parties { Int(party.id) < @next_id }
  claim every seen in @sightings { Int(seen.id) < @next_id and Int(seen.flock) < @next_id }
  // allow(slow-guard): An area has a few parties.
  claim every i, a in @parties {
    every j, b in @parties { i == j or a.id != b.id }
  }
  // allow(slow-guard): An area has some hundreds of sightings.
  claim every i, a in @sightings {
    every j, b in @sightings { i == j or a.id != b.id }
  }
  // allow(slow-guard): An area has a few parties.
  claim every seen in @sightings {
    any party in @parties { party.id == seen.party }
  }
  // allow(slow-guard): An area has some hundreds of sightings.
  claim every a in @sightings {
    every b in @sightings { a.id == b.id or a.flock != b.flock or a.could_be(b) }
  }

pub SavedCount is Json

pub Notebook is StandIn {
  fn stand_in(self) -> SavedCount {
    SavedCount {
      date: @date,
      leader: @leader,
      is_example: @is_example,
      parties: @parties,
      sightings: @sightings,
      kept_apart: @kept_apart,
      next_id: @next_id,
    }
  }

  fn from_stand_in(take saved: SavedCount) -> Notebook? { Notebook.restore(saved) }
}

// A count whose names break the rules is mended, since refusing it would lose the day's work.
fn Notebook.restore(take saved: SavedCount) -> Notebook {
  SavedCount { date, leader, is_example, parties, sightings, kept_apart, next_id } = take saved
  if sightings.all(seen => fits_among(seen.note.bird, sightings)) {
    return Notebook { date, leader, is_example, parties, sightings, kept_apart, next_id }
  }

  // Each sighting starts out as "a bird", and is then corrected as the leader would correct it.
  unnamed = sightings.map(seen => Sighting {
    ..seen,
    note: Note { ..seen.note, bird: :unidentified(:bird) },
  })

  var book = Notebook { date, leader, is_example, parties, sightings: unnamed, kept_apart, next_id }
  for seen in sightings { _ = book.change_note(seen.id, seen.note) }
  book
}
