// Which sightings stay in a shared flock when the count is edited.
part of notebook

// Gives a flock of its own to each sighting that no other party's in its flock agrees with.
// Agreeing goes both ways, so those that leave take nobody's partner with them.
fn release_strays(edit sightings: List<Sighting>, edit next_id: Int) {
  proved require have_own_ids(sightings)
  proved require every seen in sightings { Int(seen.flock) < next_id }
  claim strays_left(old sightings, sightings)
  claim every seen in sightings { is_alone(seen, sightings) or has_partner(seen, sightings) }
  claim next_id >= old next_id and every seen in sightings { Int(seen.flock) < next_id }

  flocks = sightings.group_by(seen => seen.flock)
  spec before = sightings
  spec first_id = next_id
  for at, edit seen in sightings {
    invariant sightings.size == before.size and next_id >= first_id
    invariant every i in at..before.size { sightings[i] == before[i] }
    invariant every i in 0..at {
      if has_partner(before[i], before) or is_alone(before[i], before) {
        sightings[i] == before[i]
      } else {
        sightings[i] == Sighting { ..before[i], flock: sightings[i].flock }
          and first_id <= Int(sightings[i].flock) < next_id
          and every j in 0..at { j == i or sightings[j].flock != sightings[i].flock }
      }
    }

    mates = flocks[seen.flock]
    prove mates == before.filter(mate => mate.flock == seen.flock)
    prove (mates.size > 1) == not is_alone(seen, before)
    prove mates.any(mate => seen.could_be(mate)) == has_partner(seen, before)
    if mates.size > 1 and not mates.any(mate => seen.could_be(mate)) {
      seen.flock = FlockId(next_id)
      next_id += 1
    }
  }
}

// A sighting that has a partner stays in its flock, any other is on its own, and no notes change.
spec fn strays_left(before: [Sighting], after: [Sighting]) -> Bool {
  after.size == before.size and every i, was in before {
    now = after[i]
    if has_partner(was, before) or is_alone(was, before) {
      now == was
    } else {
      now == Sighting { ..was, flock: now.flock } and is_alone(now, after)
    }
  }
}

spec fn has_partner(seen: Sighting, among: [Sighting]) -> Bool {
  any other in among {
    other.flock == seen.flock
      and other.party != seen.party
      and other.note.bird.agrees_with(seen.note.bird)
  }
}

spec fn is_alone(seen: Sighting, among: [Sighting]) -> Bool {
  every other in among { other.id == seen.id or other.flock != seen.flock }
}

spec fn have_own_ids(sightings: [Sighting]) -> Bool {
  every i, a in sightings {
    every j, b in sightings { i == j or a.id != b.id }
  }
}

// The same rule for a correction, where the flocks are those before it, and the parties and the
// names those after.
spec fn flocks_follow_edit(before: [Sighting], after: [Sighting]) -> Bool {
  after.size == before.size and every i, was in before {
    if any j, mate in before {
      mate.flock == was.flock
        and after[j].party != after[i].party
        and after[j].note.bird.agrees_with(after[i].note.bird)
    } or is_alone(was, before) {
      after[i].flock == was.flock
    } else {
      is_alone(after[i], after)
    }
  }
}
