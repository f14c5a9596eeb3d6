// Correcting a write-in's spelling or kind everywhere, which is in all the sightings of its name at
// once. The dialog may offer that, the leader may ask for it, and `goes_everywhere` decides.
part of notebook

// Whether correcting a write-in from `from` to `to` is for all its sightings. It is if the leader
// asks, or if the name is the same and only its spelling or its kind differs.
pub fn goes_everywhere(from: Bird, to: Bird, asks_everywhere: Bool, sightings: [Sighting]) -> Bool {
  (asks_everywhere or are_namesakes(from, to)) and can_replace(from, to, sightings)
}

// A write-in can't become a subspecies of itself, or take a name that another bird has.
fn can_replace(from: Bird, to: Bird, sightings: [Sighting]) -> Bool {
  not from.is_on_checklist()
    and not to.is_on_checklist()
    and not from.includes(to)
    and fits_among(to, [])
    and sightings.all(seen => not to.includes(seen.note.bird))
    and sightings.all(seen => not names_clash(to, bird_after(seen.note.bird, from, to)))
}

// What a bird is once `from` has become `to` everywhere.
pub fn bird_after(bird: Bird, from: Bird, to: Bird) -> Bird {
  if bird == from { return to }
  if from.includes(bird) and to.known_species() is some(species) {
    :subspecies(species, bird.title())
  } else {
    bird
  }
}

// The sighting with this id goes to `party` in the same step, so that the flocks are judged once.
fn Notebook.correct_everywhere(edit self, from: Bird, to: Bird, id: SightingId, party: PartyId) {
  proved require can_replace(from, to, @sightings) and has_party(@parties, party)
  claim only_sightings_differ(old self, self)
  claim flocks_follow_edit(old @sightings, @sightings)
  claim every i, was in old @sightings {
    now = @sightings[i]
    now == Sighting {
      ..was,
      party: if was.id == id { party } else { was.party },
      flock: now.flock,
      note: Note { ..was.note, bird: now.note.bird },
    } and follows_write_in(was.note.bird, now.note.bird, from, to)
  }

  // With the same kind and no move, it parts no flock.
  claim if parent_of(from) == parent_of(to)
      and every was in old @sightings { was.id != id or was.party == party } {
    every i, was in old @sightings { @sightings[i].flock == was.flock }
  }

  prove every a: Bird {
    every b: Bird {
      if parent_of(from) == parent_of(to) and a.agrees_with(b) {
        bird_after(a, from, to).agrees_with(bird_after(b, from, to))
      }
    }
  }

  @sightings = @sightings.map(seen => Sighting {
    ..seen,
    party: if seen.id == id { party } else { seen.party },
    note: Note { ..seen.note, bird: bird_after(seen.note.bird, from, to) },
  })

  release_strays(edit @sightings, edit @next_id)
}

// Every sighting of the name becomes the new bird, and its subspecies stay one species with it.
spec fn follows_write_in(was: Bird, now: Bird, from: Bird, to: Bird) -> Bool {
  if was == from {
    now == to
  } else if from.includes(was) {
    now is :subspecies(_, _)
      and now.title() == was.title()
      and now.known_species() == to.known_species()
  } else {
    now == was
  }
}

// A write-in has another name and is the same kind of bird. All else is as it was, even the flocks.
pub spec fn is_only_respelled(before: Notebook, after: Notebook, from: Bird, to: Bird) -> Bool {
  can_replace(from, to, before.sightings)
    and parent_of(from) == parent_of(to)
    and only_sightings_differ(before, after)
    and after.sightings.size == before.sightings.size
    and every i, was in before.sightings {
      now = after.sightings[i]
      now == Sighting { ..was, note: Note { ..was.note, bird: now.note.bird } }
        and follows_write_in(was.note.bird, now.note.bird, from, to)
    }
}
