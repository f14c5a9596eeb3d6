// Why the birds that `count_once` gives out are enough, and no more than enough.
part of tally

// Whether `theirs` has at least as many birds under each name that has birds of its own in `ours`.
spec fn is_matched(ours: [Tally], theirs: [Tally]) -> Bool {
  every tally in ours {
    (flock, name) = (tally.seen.flock, tally.seen.note.bird)
    tally.counted == 0 or counted_under(ours, flock, name) <= counted_under(theirs, flock, name)
  }
}

// The widest name with birds of its own shares nothing with the names that aren't under it. So it
// can be taken out of both lists, and the rest compared in the same way.
proof fn matched_in_total(ours: [Tally], theirs: [Tally]) {
  decreases ours.size
  require is_matched(ours, theirs) and every tally in theirs { tally.counted >= 0 }
  claim total(ours) <= total(theirs)

  with_birds = ours.filter(tally => tally.counted != 0)
  if with_birds.min_by(tally => tally.seen.note.bird.exactness()) is some(widest) {
    (flock, name) = (widest.seen.flock, widest.seen.note.bird)
    our_rest = ours.filter(tally => not falls_under(tally.seen, flock, name))
    their_rest = theirs.filter(tally => not falls_under(tally.seen, flock, name))
    prove every tally in our_rest {
      if tally.counted != 0 {
        counted_under(our_rest, tally.seen.flock, tally.seen.note.bird)
          <= counted_under(their_rest, tally.seen.flock, tally.seen.note.bird)
      }
    } by {
      prove with_birds.has(tally)
      narrower_is_more_exact(tally.seen.note.bird, name)

      // Neither list loses anything under this tally's name.
      outside_is_kept(ours, flock, name, tally.seen.flock, tally.seen.note.bird)
      outside_is_kept(theirs, flock, name, tally.seen.flock, tally.seen.note.bird)
    }

    prove ours.has(widest) and falls_under(widest.seen, flock, name)
    matched_in_total(our_rest, their_rest)
    prove total(ours) == total(our_rest) + counted_under(ours, flock, name)
    prove total(theirs) == total(their_rest) + counted_under(theirs, flock, name)
  }
}

proof fn outside_is_kept(
  tallies: [Tally],
  flock: FlockId,
  name: Bird,
  other_flock: FlockId,
  other: Bird,
) {
  require flock != other_flock or not name.agrees_with(other)
  claim counted_under(
    tallies.filter(tally => not falls_under(tally.seen, flock, name)),
    other_flock,
    other,
  ) == counted_under(tallies, other_flock, other)

  prove every tally in tallies {
    not (falls_under(tally.seen, flock, name) and falls_under(tally.seen, other_flock, other))
  }
}

proof fn inside_is_kept(tallies: [Tally], flock: FlockId, name: Bird, narrower: Bird) {
  require name.includes(narrower)
  claim counted_under(
    tallies.filter(tally => falls_under(tally.seen, flock, name)),
    flock,
    narrower,
  ) == counted_under(tallies, flock, narrower)
}

proof fn matched_under(ours: [Tally], theirs: [Tally], flock: FlockId, name: Bird) {
  require is_matched(ours, theirs) and every tally in theirs { tally.counted >= 0 }
  claim counted_under(ours, flock, name) <= counted_under(theirs, flock, name)

  our_part = ours.filter(tally => falls_under(tally.seen, flock, name))
  their_part = theirs.filter(tally => falls_under(tally.seen, flock, name))
  prove every tally in our_part {
    tally.counted == 0
      or counted_under(our_part, flock, tally.seen.note.bird)
        <= counted_under(their_part, flock, tally.seen.note.bird)
  } by {
    inside_is_kept(ours, flock, name, tally.seen.note.bird)
  }

  matched_in_total(our_part, their_part)
}

// It's enough to account for each party's notes under the names that were reported.
proof fn reported_names_suffice(
  tallies: [Tally],
  sightings: [Sighting],
  party: PartyId,
  flock: FlockId,
  name: Bird,
) {
  require every tally in tallies { tally.counted >= 0 }
  require every seen in sightings {
    seen_under(sightings, party, seen.flock, seen.note.bird)
      <= counted_under(tallies, seen.flock, seen.note.bird)
  }

  claim seen_under(sightings, party, flock, name) <= counted_under(tallies, flock, name)

  notes = sightings.map(seen => Tally {
    seen,
    counted: if seen.party == party { seen.note.count } else { 0 },
  })

  matched_under(notes, tallies, flock, name)
}

// No name so far is wider than the next sighting's, so only the sums under its own name change.
proof fn one_more(tallies: [Tally], done: [Sighting], next: Tally) {
  require tallies.size < Size.max_items()
  require tallies.map(tally => tally.seen) == done and every tally in tallies { tally.counted >= 0 }
  require accounts_for(tallies, done) and has_none_to_spare(tallies, done)
  require every seen in done {
    seen.note.bird.exactness() >= next.seen.note.bird.exactness()
  }

  require next.counted == max(
    0,
    seen_under(done, next.seen.party, next.seen.flock, next.seen.note.bird)
      + next.seen.note.count
      - counted_under(tallies, next.seen.flock, next.seen.note.bird),
  )
  claim accounts_for(tallies + [next], done + [next.seen])
  claim has_none_to_spare(tallies + [next], done + [next.seen])
  claim next.counted <= next.seen.note.count

  (all, sightings) = (tallies + [next], done + [next.seen])
  prove every seen in sightings {
    falls_under(next.seen, seen.flock, seen.note.bird)
      == (seen.flock == next.seen.flock and seen.note.bird == next.seen.note.bird)
  }

  prove every flock: FlockId {
    every name: Bird {
      every party: PartyId {
        seen_under(sightings, party, flock, name) <= counted_under(all, flock, name)
      }
    }
  } by {
    prove every seen in sightings {
      seen_under(sightings, party, seen.flock, seen.note.bird)
        <= counted_under(all, seen.flock, seen.note.bird)
    } by {
      sums_grow(tallies, done, next, party, seen.flock, seen.note.bird)
    }

    reported_names_suffice(all, sightings, party, flock, name)
  }

  prove every tally in all {
    if tally.counted != 0 {
      any party: PartyId {
        counted_under(all, tally.seen.flock, tally.seen.note.bird)
          == seen_under(sightings, party, tally.seen.flock, tally.seen.note.bird)
      }
    }
  } by {
    prove every party: PartyId {
      seen_under(sightings, party, tally.seen.flock, tally.seen.note.bird)
        >= seen_under(done, party, tally.seen.flock, tally.seen.note.bird)
    }

    sums_grow(tallies, done, next, next.seen.party, tally.seen.flock, tally.seen.note.bird)
  }
}

proof fn sums_grow(
  tallies: [Tally],
  done: [Sighting],
  next: Tally,
  party: PartyId,
  flock: FlockId,
  name: Bird,
) {
  claim counted_under(tallies + [next], flock, name)
    == counted_under(tallies, flock, name)
      + if falls_under(next.seen, flock, name) { next.counted } else { 0 }
  claim seen_under(done + [next.seen], party, flock, name)
    == seen_under(done, party, flock, name)
      + if next.seen.party == party and falls_under(next.seen, flock, name) {
        next.seen.note.count
      } else {
        0
      }
}

proof fn order_is_ignored(tallies: [Tally], sorted: [Sighting], sightings: [Sighting]) {
  require is_permutation(sorted, sightings)
  require accounts_for(tallies, sorted) and has_none_to_spare(tallies, sorted)
  claim accounts_for(tallies, sightings) and has_none_to_spare(tallies, sightings)
}

proof fn alone_in_full(tallies: [Tally], sightings: [Sighting], alone: Tally) {
  require is_permutation(tallies.map(tally => tally.seen), sightings)
    and accounts_for(tallies, sightings)
  require tallies.has(alone) and sightings.count(seen => seen.flock == alone.seen.flock) == 1
  claim alone.counted >= alone.seen.note.count

  (flock, name) = (alone.seen.flock, alone.seen.note.bird)
  prove tallies.count(tally => tally.seen.flock == flock) == 1
  prove tallies.filter(tally => tally.seen.flock == flock) == [alone]
  prove counted_under(tallies, flock, name)
    == counted_under(tallies.filter(tally => tally.seen.flock == flock), flock, name)
  prove seen_under(sightings, alone.seen.party, flock, name) >= alone.seen.note.count
}

// The birds that accounted for two flocks still account for them as one.
proof fn joined_tallies_suffice(
  tallies: [Tally],
  sightings: [Sighting],
  kept: FlockId,
  merged: FlockId,
) {
  require accounts_for(tallies, sightings) and kept != merged
  claim accounts_for(
    tallies.map(tally => Tally { ..tally, seen: after_join(tally.seen, merged, kept) }),
    sightings.map(seen => after_join(seen, merged, kept)),
  )

  rival = tallies.map(tally => Tally { ..tally, seen: after_join(tally.seen, merged, kept) })
  joined = sightings.map(seen => after_join(seen, merged, kept))
  prove every flock: FlockId {
    every name: Bird {
      every party: PartyId {
        seen_under(joined, party, flock, name) <= counted_under(rival, flock, name)
      }
    }
  } by {
    if flock == kept {
      prove seen_under(joined, party, flock, name)
        == seen_under(sightings, party, kept, name) + seen_under(sightings, party, merged, name)
    }
  }
}

// A flock that isn't mixed has, under each of its names, the highest count that was made under it.
// Counts that were saved before there were mixed flocks rely on this.
pub proof fn plain_flock_has_its_highest(sightings: [Sighting], tallies: [Tally], seen: Sighting) {
  require count_once(sightings) returns _ and count_once(sightings) == tallies
  require sightings.has(seen) and every i, a in sightings {
    every j, b in sightings {
      i == j or a.flock != seen.flock or b.flock != seen.flock or a.could_be(b)
    }
  }

  claim every other in sightings {
    if falls_under(other, seen.flock, seen.note.bird) {
      counted_under(tallies, seen.flock, seen.note.bird) >= other.note.count
    }
  }

  claim any best in sightings {
    falls_under(best, seen.flock, seen.note.bird)
      and counted_under(tallies, seen.flock, seen.note.bird) == best.note.count
  }

  (flock, name) = (seen.flock, seen.note.bird)
  prove every other in sightings {
    if falls_under(other, flock, name) { counted_under(tallies, flock, name) >= other.note.count }
  } by {
    only_sighting(sightings, other, flock, name)
  }

  prove falls_under(seen, flock, name)
  with_birds = tallies.filter(tally => tally.counted != 0 and falls_under(tally.seen, flock, name))
  if with_birds.min_by(tally => tally.seen.note.bird.exactness()) is some(widest) {
    wide = widest.seen.note.bird
    prove every tally in tallies { sightings.has(tally.seen) }
    prove every tally in tallies {
      tally.counted == 0
        or falls_under(tally.seen, flock, name) == falls_under(tally.seen, flock, wide)
    } by {
      names_nest(name, wide, tally.seen.note.bird)
      narrower_is_more_exact(tally.seen.note.bird, wide)
      prove if tally.counted != 0 and falls_under(tally.seen, flock, name) { with_birds.has(tally) }
    }

    prove every party: PartyId {
      if counted_under(tallies, flock, wide) == seen_under(sightings, party, flock, wide) {
        any best in sightings {
          falls_under(best, flock, name) and counted_under(tallies, flock, name) == best.note.count
        }
      }
    } by {
      if sightings.first_where(best => best.party == party and falls_under(best, flock, wide))
          is some(best) {
        only_sighting(sightings, best, flock, wide)
        names_nest(name, wide, best.note.bird)
      } else {
        prove seen_under(sightings, party, flock, wide) == 0
      }
    }
  } else {
    prove counted_under(tallies, flock, name) == 0
  }
}

proof fn only_sighting(sightings: [Sighting], only: Sighting, flock: FlockId, name: Bird) {
  require sightings.has(only) and falls_under(only, flock, name)
  require every i, a in sightings {
    every j, b in sightings {
      i == j or a.flock != flock or b.flock != flock or a.party != b.party
    }
  }

  claim seen_under(sightings, only.party, flock, name) == only.note.count
}
