// What a party can say that it saw, from "a duck" down to one subspecies.
import ./checklist { Form, Group, Listed }

// A write-in is a species that the checklist doesn't have.
pub type Species = listed(Listed) | write_in(title: Text, group: Group)

pub type Bird = species(Species) | subspecies(of: Species, title: Text) | unidentified(Group)

pub fn listed(species: Listed) -> Bird { :species(:listed(species)) }

pub fn form(subspecies: Form) -> Bird {
  :subspecies(:listed(subspecies.species), subspecies.title())
}

pub fn Species.title(self) -> Text {
  match self {
    :listed(species) => species.title
    :write_in(title, _) => title
  }
}

pub fn Species.group(self) -> Group {
  match self {
    :listed(species) => species.group
    :write_in(_, group) => group
  }
}

pub fn Bird.title(self) -> Text {
  match self {
    :species(species) => species.title()
    :subspecies(_, title) => title
    :unidentified(group) => "Unidentified {group.name}"
  }
}

pub fn Bird.group(self) -> Group {
  match self {
    :species(species) | :subspecies(species, _) => species.group()
    :unidentified(group) => group
  }
}

pub fn Bird.known_species(self) -> Species? {
  match self {
    :species(species) | :subspecies(species, _) => species
    :unidentified(_) => none
  }
}

// Whether `other` is this name or a more exact one for it, as Herring Gull is for a gull.
pub fn Bird.includes(self, other: Bird) -> Bool {
  match self {
    :unidentified(group) => group.covers(other.group())
    :species(species) => other.known_species() == species
    :subspecies(_, _) => self == other
  }
}

// Whether two parties could both be right if they gave these names to one bird.
pub fn Bird.agrees_with(self, other: Bird) -> Bool {
  // Two species never agree, and nor do two subspecies.
  claim if result and @known_species() is some(ours) and other.known_species() is some(theirs) {
    ours == theirs
  }

  claim if self is :subspecies(_, _) and other is :subspecies(_, _) { result == (self == other) }

  // An unidentified bird agrees with just the species in its group, or in a group within that.
  claim if self is :unidentified(group) and other.known_species() is some(species) {
    result == (group == species.group() or group == species.group().wider or group == :bird)
  }

  // Two unidentified birds agree just if one's group holds the other's, so no duck is ever a gull.
  claim if self is :unidentified(ours) and other is :unidentified(theirs) {
    result
      == (ours == theirs
        or ours == theirs.wider
        or theirs == ours.wider
        or ours == :bird
        or theirs == :bird)
  }

  @includes(other) or other.includes(self)
}

// Every name on the checklist.
pub const on_checklist: List<Bird> =
  Listed.all.map(listed) + Form.all.map(form) + Group.all.map(group => Bird.unidentified(group))

pub fn Bird.is_on_checklist(self) -> Bool {
  match self {
    :species(species) => species is :listed(_)
    :subspecies(species, _) => species is :listed(_) and on_checklist.has(self)
    :unidentified(_) => true
  }
}

// How much a name says, from 0 for "a bird" to 4 for a subspecies.
pub fn Bird.exactness(self) -> Int {
  match self {
    :unidentified(:bird) => 0
    :unidentified(group) => if group.wider == :bird { 1 } else { 2 }
    :species(_) => 3
    :subspecies(_, _) => 4
  }
}

// Sorts birds as a field guide does. Subspecies follow their species, and a group ends with its
// write-ins and then its unidentified birds.
pub fn Bird.guide_order(self) -> (Int, Int, Text, Int) {
  last_of_group = Listed.all.find_last_where(species => @group().covers(species.group)) else 0
  match @known_species() {
    some(:listed(species)) => (Int(species), 0, "", on_checklist.find(self) else on_checklist.size)
    some(:write_in(title, _)) => (last_of_group, 1, title, @exactness())
    none => (last_of_group, 2, "", -@exactness())
  }
}

// Of two different names that agree, the narrower is the more exact. So the names in a flock are
// told apart by their exactness.
pub proof fn narrower_is_more_exact(wide: Bird, narrow: Bird) {
  claim if wide != narrow and wide.includes(narrow) { wide.exactness() < narrow.exactness() }
}

// The names make a tree, so two that don't agree have nothing under them in common.
pub proof fn names_nest(a: Bird, b: Bird, c: Bird) {
  claim a.includes(a)
  claim if a.includes(b) and b.includes(c) { a.includes(c) }
  claim if a.includes(c) and b.includes(c) { a.includes(b) or b.includes(a) }
}
