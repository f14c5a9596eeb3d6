// Correcting what a write-in is, which is done for all the sightings of its name at once.
part of notebook

// The sightings that change along with a write-in: those of its name, and of its subspecies.
pub fn Notebook.sightings_under(self, write_in: Bird) -> List<Sighting> {
  @sightings.filter(seen => write_in.includes(seen.note.bird))
}

fn Notebook.change_kind(edit self, from: Bird, to: Bird) {
  proved require is_kind_change(from, to, @sightings)
  claim only_sightings_differ(old self, self)
  claim flocks_follow_kind(old @sightings, @sightings, from)
  claim every i, was in old @sightings {
    now = @sightings[i]
    now == Sighting { ..was, flock: now.flock, note: Note { ..was.note, bird: now.note.bird } }
      and follows_kind(was.note.bird, now.note.bird, from, to)
  }

  prove every a in @sightings {
    every b in @sightings {
      (@flock_after(a, from, to) == @flock_after(b, from, to)) == @stay_one(a, b, from, to)
    }
  } by {
    flocks_after(self, a, b, from, to)
  }

  spec before = self
  @sightings = @sightings.map(seen => Sighting {
    ..seen,
    flock: @flock_after(seen, from, to),
    note: Note { ..seen.note, bird: bird_after(seen.note.bird, from, to) },
  })

  @next_id += @sightings.size

  prove every i, seen in before.sightings {
    before.still_agrees(seen, from, to)
      == agrees_with_flock(@sightings[i].note.bird, seen.flock, before.sightings, @sightings)
  }
}

fn bird_after(bird: Bird, from: Bird, to: Bird) -> Bird {
  if bird == from { return to }
  if from.includes(bird) and to.known_species() is some(species) {
    :subspecies(species, bird.title())
  } else {
    bird
  }
}

fn Notebook.flock_after(self, seen: Sighting, from: Bird, to: Bird) -> FlockId {
  proved require @sightings.has(seen)

  if not from.includes(seen.note.bird) or @still_agrees(seen, from, to) { return seen.flock }
  FlockId(@next_id + @first_companion(seen, to))
}

fn Notebook.still_agrees(self, seen: Sighting, from: Bird, to: Bird) -> Bool {
  bird = bird_after(seen.note.bird, from, to)
  @sightings.all(
    mate => mate.flock != seen.flock or bird_after(mate.note.bird, from, to).agrees_with(bird)
  )
}

// A position that's the same for all who leave a flock together, to number their new one by. Two
// subspecies never agree, so if that's what they've become, each name goes by itself.
fn Notebook.first_companion(self, seen: Sighting, to: Bird) -> Int {
  proved require @sightings.has(seen)
  claim never panics
  claim 0 <= result < @sightings.size and @sightings[result].flock == seen.flock
  claim to is :species(_) or @sightings[result].note.bird == seen.note.bird

  @sightings.find_where(
    mate => mate.flock == seen.flock and (to is :species(_) or mate.note.bird == seen.note.bird)
  ) else panic("a sighting is in its own flock")
}

// Every sighting of the name becomes the new bird, and its subspecies stay one species with it.
spec fn follows_kind(was: Bird, now: Bird, from: Bird, to: Bird) -> Bool {
  if was == from {
    now == to
  } else if from.includes(was) {
    now is :subspecies(_, _)
      and now.title() == was.title()
      and now.known_species() == to.known_species()
  } else {
    now == was
  }
}

// No flocks are joined. Two sightings stay one flock if neither changed, or if both changed and
// their names agree. If just one changed, they do exactly when it agrees with all of its flock.
spec fn flocks_follow_kind(before: [Sighting], after: [Sighting], from: Bird) -> Bool {
  after.size == before.size and every i, a in before {
    every j, b in before {
      (after[i].flock == after[j].flock)
        == (a.flock == b.flock
          and if from.includes(a.note.bird) and from.includes(b.note.bird) {
            after[i].note.bird.agrees_with(after[j].note.bird)
          } else if from.includes(a.note.bird) {
            agrees_with_flock(after[i].note.bird, a.flock, before, after)
          } else if from.includes(b.note.bird) {
            agrees_with_flock(after[j].note.bird, a.flock, before, after)
          } else {
            true
          })
    }
  }
}

spec fn agrees_with_flock(
  bird: Bird,
  flock: FlockId,
  before: [Sighting],
  after: [Sighting],
) -> Bool {
  every k, mate in before { mate.flock != flock or after[k].note.bird.agrees_with(bird) }
}

// The same rule for one pair, before the change is made.
spec fn Notebook.stay_one(self, a: Sighting, b: Sighting, from: Bird, to: Bird) -> Bool {
  a.flock == b.flock and match (from.includes(a.note.bird), from.includes(b.note.bird)) {
    (true, true) => bird_after(a.note.bird, from, to).agrees_with(bird_after(b.note.bird, from, to))
    (true, false) => @still_agrees(a, from, to)
    (false, true) => @still_agrees(b, from, to)
    (false, false) => true
  }
}

proof fn flocks_after(book: Notebook, a: Sighting, b: Sighting, from: Bird, to: Bird) {
  require is_kind_change(from, to, book.sightings)
  require book.sightings.has(a) and book.sightings.has(b)
  claim (book.flock_after(a, from, to) == book.flock_after(b, from, to))
    == book.stay_one(a, b, from, to)

  prove every x in book.sightings {
    every y in book.sightings { x.flock != y.flock or x.note.bird.agrees_with(y.note.bird) }
  }

  // Two changed names that still agree either both stay, or both leave.
  if from.includes(a.note.bird) and from.includes(b.note.bird) and book.stay_one(a, b, from, to) {
    prove to is :species(_) or a.note.bird == b.note.bird
    prove book.still_agrees(a, from, to) == book.still_agrees(b, from, to)
    prove book.first_companion(a, to) == book.first_companion(b, to)
  }
}
