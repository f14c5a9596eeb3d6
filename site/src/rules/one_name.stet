// Keeps a count to one bird for each name, since the rules tell birds apart by their values.
import ./birds { Bird }
import ./naming { is_checklist_name, is_same_name, known_birds, named }
import ./sightings { Sighting }
import ./species_count { counted_as }
import ./write_ins { is_uncertain }

// Whether a bird's name, and its species' name, are either the checklist's or plainly new.
pub fn is_well_named(bird: Bird) -> Bool { is_proper(bird) and is_proper(counted_as(bird)) }

fn is_proper(bird: Bird) -> Bool {
  bird.is_on_checklist() or not (is_uncertain(bird.title()) or is_checklist_name(bird.title()))
}

// Whether two birds, or their species, were written in under one name and yet differ.
pub fn names_clash(first: Bird, second: Bird) -> Bool {
  are_namesakes(first, second)
    or are_namesakes(first, counted_as(second))
    or are_namesakes(counted_as(first), second)
    or are_namesakes(counted_as(first), counted_as(second))
}

pub fn are_namesakes(first: Bird, second: Bird) -> Bool {
  not first.is_on_checklist()
    and not second.is_on_checklist()
    and first != second
    and is_same_name(first.title(), second.title())
}

pub fn fits_among(bird: Bird, others: [Sighting]) -> Bool {
  bird.is_on_checklist()
    or (is_well_named(bird)
      and not names_clash(bird, bird)
      and others.all(other => not names_clash(bird, other.note.bird)))
}

// Returns the bird to record beside these sightings. If its name is taken, that's the bird that has
// the name. If it's uncertain, it's whatever the bird was said to be a kind of.
pub fn as_known(bird: Bird, others: [Sighting]) -> Bird {
  claim fits_among(result, others)
  claim if fits_among(bird, others) { result == bird }

  if fits_among(bird, others) { return bird }
  proposed = likely_meanings(bird, known_birds(others))
  proposed.first_where(it => fits_among(it, others)) else :unidentified(bird.group())
}

// The birds that may have been meant, with the likeliest first.
fn likely_meanings(bird: Bird, known: [Bird]) -> List<Bird> {
  var found = List<Bird>()
  if named(bird.title(), known) is some(namesake) { found.push(namesake) }
  if bird is :subspecies(species, title) {
    parent = named(species.title(), known) else :species(species)
    if parent is :species(it) { found.push(:subspecies(it, title)) }
    found.push(parent)
  }

  found
}

pub spec fn have_own_names(birds: [Bird]) -> Bool {
  every a in birds {
    is_proper(a) and every b in birds { not are_namesakes(a, b) }
  }
}

// What holds for the names in a notebook holds for the species that they're counted as.
pub proof fn names_carry_over(sightings: [Sighting], species: [Bird]) {
  require every a in sightings { is_well_named(a.note.bird) }
  require every a in sightings {
    every b in sightings { not names_clash(a.note.bird, b.note.bird) }
  }

  require every bird in species {
    any seen in sightings { counted_as(seen.note.bird) == bird }
  }

  claim have_own_names(species)
}
