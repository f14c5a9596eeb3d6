// Birds that aren't on the checklist. Each is a kind of something that is, such as a gull or a
// junco, so that the rules for counting species apply to it too.
import ./birds { Bird, on_checklist }
import ./naming { is_doubting_mark, is_or_is_plural_of, words_of }

const doubting_words: List<Text> = [
  "sp", "spp", "spec", "species", "unid", "unident", "unidentified", "unknown", "or", "x", "hybrid",
  "poss", "possible", "possibly", "prob", "probable", "probably", "maybe", "cf",
]

// Words that seldom say which species a bird was.
const empty_words: List<Text> = [
  "a", "an", "the", "of", "some", "other", "kind", "type", "mixed", "misc", "flock", "distant",
  "big", "large", "small", "sea", "adult", "immature", "imm", "juvenile", "juv", "young", "male",
  "female", "drake", "hen", "seagull", "seabird", "songbird", "passerine", "raptor", "buteo",
  "wader", "peep", "waterfowl", "alcid", "jaeger", "scoter", "sandpiper", "plover",
]

// For each name on the checklist, its own words and those of the groups that it's in.
const checklist_words: List<List<Text>> = on_checklist.map(
  bird => words_of("{bird.title()} {bird.group().name} {bird.group().wider.name} bird")
)

// Whether a name says that its bird wasn't identified, as "alcid sp." and "Smew?" do.
pub fn is_uncertain(name: Str) -> Bool {
  words = words_of(name)
  name.is_blank()
    or words.is_empty()
    or words.any(word => doubting_words.has(word) or word.chars.any(is_doubting_mark))
}

// Whether a name seems to say no more than one on the checklist does, as with "large gull" or
// "female Mallard". So does "Black Scoter", which is why this is only a reason to ask the leader.
pub fn looks_vague(name: Str) -> Bool {
  telling = words_of(name).filter(word => not is_among(word, empty_words))
  checklist_words.any(words => telling.all(word => is_among(word, words)))
}

fn is_among(word: Str, words: [Text]) -> Bool {
  words.any(other => is_or_is_plural_of(word, other))
}

pub fn write_in(name: Str, kind_of: Bird) -> Bird? {
  // No bird is lost for its name, unless that name doubts itself.
  claim if not is_uncertain(name) { result is some(bird) and bird.title() == name.trim() }

  claim (result is none) == is_uncertain(name)
  claim if result is some(bird) { kind_of is :subspecies(_, _) or kind_of.includes(bird) }

  // A subspecies never comes with a species of its own.
  claim if result is some(bird) and kind_of.known_species() is some(species) {
    bird.known_species() == species
  }

  if is_uncertain(name) { return none }
  as_kind_of(name.trim(), kind_of)
}

// A kind of a group is a new species, and a kind of a species is a subspecies.
pub fn as_kind_of(title: Str, kind_of: Bird) -> Bird {
  match kind_of {
    :unidentified(group) => :species(:write_in(title, group))
    :species(species) | :subspecies(species, _) => :subspecies(species, title)
  }
}

pub fn parent_of(bird: Bird) -> Bird {
  if bird is :subspecies(species, _) { :species(species) } else { :unidentified(bird.group()) }
}
