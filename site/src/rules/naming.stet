// Finds the bird that someone means by what they typed.
import text_search
import unicode { is_default_ignorable, is_word_char, split_where }
import ./birds { Bird, form, on_checklist }
import ./checklist { Form, Group }
import ./sightings { Sighting }
import ./species_count { counted_as, without_repeats }

// The checklist, and whatever has been written in so far. A subspecies keeps its species known, or
// that could be written in again and counted twice.
pub fn known_birds(sightings: [Sighting]) -> List<Bird> {
  reported = sightings.map(seen => seen.note.bird)
  without_repeats(on_checklist + reported + reported.map(counted_as))
}

// The words of a name, without their case, accents or punctuation.
pub fn words_of(name: Str) -> List<Text> {
  plain = text_search.fold(name).replace("'", "")
  split_where(plain, char => not is_kept(char))
    .filter(word => not word.is_empty())
    .map(word => "{word}")
}

fn is_kept(char: Char) -> Bool {
  is_doubting_mark(char) or (is_word_char(char) and not is_default_ignorable(char))
}

// These aren't mere punctuation, since "Mallard?" mustn't be taken for a Mallard.
pub fn is_doubting_mark(char: Char) -> Bool { char is '?' | '¿' | '❓' | '❔' | '/' | '×' }

// A name as it's compared. `brackets` has the number of words before each opening bracket.
type NameKey { words: List<Text>, brackets: List<Int>, whole: Text }
  claim every bracket in @brackets { 0 <= bracket <= @words.size }

fn name_key(name: Str) -> NameKey {
  var words = List<Text>(), brackets = List<Int>()
  for piece in split_where(name, char => char is '(' | '[' | '{') {
    if not words.is_empty() { brackets.push(words.size) }
    words.append(words_of(piece))
  }

  NameKey { whole: stem(words), words, brackets }
}

// A plural may come at the end of a name or just before its brackets. Those are only punctuation,
// so it's enough that one of the two spellings has them.
fn NameKey.matches(self, other: NameKey) -> Bool {
  @whole == other.whole or @has_parts_of(other) or other.has_parts_of(self)
}

fn NameKey.has_parts_of(self, other: NameKey) -> Bool {
  for bracket in other.brackets {
    before = stem(other.words[..bracket])
    for at in 1..@words.size {
      if stem(@words[..at]) == before and stem(@words[at..]) == stem(other.words[bracket..]) {
        return true
      }
    }
  }

  false
}

pub fn is_same_name(first: Str, second: Str) -> Bool { name_key(first).matches(name_key(second)) }

// Leaves off every final e and s, and ends "Veery" as it does "Veeries", so that a name and its
// plural agree without anyone knowing which is which.
fn stem(words: [Text]) -> Text {
  var key = without_odd_plurals(words.join(""))
  while key.size > 1 and (key.ends_with("s") or key.ends_with("e")) { key.truncate(key.size - 1) }
  if key.strip_suffix("y") is some(start) { "{start}i" } else { key }
}

fn without_odd_plurals(name: Str) -> Text {
  name.replace("geese", "goose").replace("mice", "mouse")
}

// No write-in may have such a name, and `named` finds the bird that does.
pub fn is_checklist_name(name: Str) -> Bool {
  key = name_key(name)
  checklist_keys.any(other => other.matches(key))
}

const checklist_keys: List<NameKey> = on_checklist.flat_map(keys_of)

// The key of a bird's title, and of its short name if it has one. A code has no key.
fn keys_of(bird: Bird) -> List<NameKey> {
  names: List<Text> = match bird {
    :species(_) => [bird.title()]
    :unidentified(group) => [bird.title(), group.name]
    :subspecies(_, _) => spellings(bird)
  }

  names.map(name => name_key(name))
}

// Returns the bird that has just this name or code. It never guesses.
pub fn named(typed: Str, known: [Bird]) -> Bird? {
  wanted = words_of(typed).join("")
  as_spelled = known.first_where(
    bird => spellings(bird).any(name => is_or_is_plural_of(wanted, words_of(name).join("")))
  )
  if as_spelled is not none { return as_spelled }

  key = name_key(typed)
  known.first_where(bird => keys_of(bird).any(other => other.matches(key)))
}

// Finds a write-in again by its name, even if that's also a code on the checklist.
pub fn write_in_named(title: Str, known: [Bird]) -> Bird? {
  named(title, known.filter(bird => not bird.is_on_checklist()))
}

// Returns the birds that have a word beginning with each word typed, with an exact match first.
pub fn search(typed: Str, known: [Bird]) -> List<Bird> {
  starts = words_of(typed)
  var found = known.filter(bird => {
    words = words_of(spellings(bird).join(" "))
    starts.all(start => words.any(word => word.starts_with(start)))
  })

  found.sort_by(bird => bird.guide_order())
  if named(typed, known) is some(exact) { found.insert(0, exact) }
  without_repeats(found)
}

pub fn is_or_is_plural_of(typed: Str, name: Str) -> Bool {
  if name.strip_suffix("y") is some(start) and typed.strip_prefix(start) == "ies" { return true }
  ending = without_odd_plurals(typed).strip_prefix(name).map(rest => "{rest}")
  typed == name or ending is some("" | "s" | "es")
}

fn spellings(bird: Bird) -> List<Text> {
  match bird {
    :species(:listed(species)) => [species.title, species.code]
    :unidentified(group) => [
      bird.title(),
      group.name,
      "{group.name} sp.",
      "{group.name} spp.",
      "{group.name} species",
    ]
    else => [bird.title()] + Form.all.filter(it => form(it) == bird).map(short_name)
  }
}

// Birders say "Oregon Junco" for the Oregon form of the Dark-eyed Junco.
fn short_name(subspecies: Form) -> Text {
  (whole, last_word) = subspecies.species.title.cut_last(' ')
  "{subspecies.label} {last_word else whole}"
}
