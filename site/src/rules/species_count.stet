// Which of the names on a return each add one to its number of species.
import ./birds { Bird, Species, narrower_is_more_exact }
import ./checklist { Group }

// A subspecies is counted under its species.
pub fn counted_as(bird: Bird) -> Bird {
  if bird is :subspecies(species, _) { :species(species) } else { bird }
}

// Whether `other` names some kind of `bird`, as Herring Gull does a kind of gull.
pub fn is_kind_of(other: Bird, bird: Bird) -> Bool { other != bird and bird.includes(other) }

// Returns one name for each species that the reports show to have been there.
pub fn species_among(reported: [Bird]) -> List<Bird> {
  // A species counts exactly when it, or a subspecies of it, was reported.
  claim every species: Species {
    result.has(:species(species)) == any bird in reported { bird.known_species() == species }
  }

  // Nothing is counted that wasn't reported.
  claim every bird in result {
    any other in reported { counted_as(other) == bird }
  }

  // A subspecies never counts by itself.
  claim every bird in result { bird is not :subspecies(_, _) }

  // An unidentified gull counts exactly when one was reported and no kind of gull was.
  claim every group: Group {
    result.has(:unidentified(group))
      == (reported.has(:unidentified(group)) and every bird in reported {
        bird == :unidentified(group) or not group.covers(bird.group())
      })
  }

  // The list is never padded: no two names on it could turn out to be the same species.
  claim every later in 0..result.size {
    every earlier in 0..later { not could_be_one_species(result[earlier], result[later]) }
  }

  kept = reported.filter(bird => not is_accounted_for(bird, reported))
  without_repeats(kept.map(counted_as))
}

// Whether an unidentified bird could be one of the kinds that were reported anyway.
fn is_accounted_for(bird: Bird, reported: [Bird]) -> Bool {
  bird is :unidentified(_) and reported.any(other => is_kind_of(other, bird))
}

// Keeps the first of each name.
pub fn without_repeats(names: [Bird]) -> List<Bird> {
  claim every bird: Bird { result.has(bird) == names.has(bird) }
  claim every later in 0..result.size {
    every earlier in 0..later { result[earlier] != result[later] }
  }

  var found = List<Bird>()
  for bird in names {
    if not found.has(bird) { found.push(bird) }
  }

  found
}

spec fn could_be_one_species(first: Bird, second: Bird) -> Bool {
  any species: Species {
    first.includes(:species(species)) and second.includes(:species(species))
  }
}

pub spec fn is_covered(bird: Bird, species: [Bird]) -> Bool {
  bird is :unidentified(_) and any kind in species { is_kind_of(kind, bird) }
}

// No report is overlooked: it counts, or else it could be a bird that does.
pub proof fn overlooks_nothing(bird: Bird, reported: [Bird], species: [Bird]) {
  decreases 4 - bird.exactness()
  require reported.has(bird) and species == species_among(reported)
  claim species.has(counted_as(bird)) != is_covered(bird, species)

  if bird is :unidentified(_)
      and reported.first_where(other => is_kind_of(other, bird)) is some(kind) {
    // Each step goes to a more exact name, so it ends at one that counts.
    narrower_is_more_exact(bird, kind)
    overlooks_nothing(kind, reported, species)
  } else {
    prove species.has(counted_as(bird))
  }
}
