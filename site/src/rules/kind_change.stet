// Correcting what a write-in is, which is done for all the sightings of its name at once.
part of notebook

// Every sighting of the name becomes the new bird, and its subspecies stay one species with it.
spec fn follows_kind(was: Bird, now: Bird, from: Bird, to: Bird) -> Bool {
  if was == from {
    now == to
  } else if from.includes(was) {
    now is :subspecies(_, _)
      and now.title() == was.title()
      and now.known_species() == to.known_species()
  } else {
    now == was
  }
}

// No flocks are joined. Two sightings stay one flock if neither changed, or if both changed and
// their names agree. If just one changed, they do exactly when it agrees with all of its flock.
spec fn flocks_follow_kind(before: [Sighting], after: [Sighting], from: Bird) -> Bool {
  after.size == before.size and every i, a in before {
    every j, b in before {
      (after[i].flock == after[j].flock)
        == (a.flock == b.flock
          and if from.includes(a.note.bird) and from.includes(b.note.bird) {
            after[i].note.bird.agrees_with(after[j].note.bird)
          } else if from.includes(a.note.bird) {
            agrees_with_flock(after[i].note.bird, a.flock, before, after)
          } else if from.includes(b.note.bird) {
            agrees_with_flock(after[j].note.bird, a.flock, before, after)
          } else {
            true
          })
    }
  }
}

spec fn agrees_with_flock(
  bird: Bird,
  flock: FlockId,
  before: [Sighting],
  after: [Sighting],
) -> Bool {
  every k, mate in before { mate.flock != flock or after[k].note.bird.agrees_with(bird) }
}
