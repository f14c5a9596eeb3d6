// Finds the bird that someone means by what they typed.
import text_search
import unicode { is_default_ignorable, is_word_char, split_where }
import ./birds { Bird, form, on_checklist }
import ./checklist { Form, Group }
import ./sightings { Sighting }
import ./species_count { counted_as, without_repeats }

// The checklist, and whatever has been written in so far. A subspecies keeps its species known, or
// that could be written in again and counted twice.
pub fn known_birds(sightings: [Sighting]) -> List<Bird> {
  reported = sightings.map(seen => seen.note.bird)
  without_repeats(on_checklist + reported + reported.map(counted_as))
}

// The words of a name, without their case, accents or punctuation.
pub fn words_of(name: Str) -> List<Text> {
  plain = text_search.fold(name).replace("'", "")
  split_where(plain, char => not is_kept(char))
    .filter(word => not word.is_empty())
    .map(word => "{word}")
}

fn is_kept(char: Char) -> Bool {
  is_doubting_mark(char) or (is_word_char(char) and not is_default_ignorable(char))
}

// These aren't mere punctuation, since "Mallard?" mustn't be taken for a Mallard.
pub fn is_doubting_mark(char: Char) -> Bool { char is '?' | '¿' | '❓' | '❔' | '/' | '×' }

// A name as it's compared, whatever its case, punctuation or plural. `whole` is the stem of all its
// words, and `brackets` has the number of words before each opening bracket.
type NameKey { words: List<Text>, brackets: List<Int>, whole: Text }
  claim every bracket in @brackets { 0 <= bracket <= @words.size }

fn name_key(name: Str) -> NameKey {
  var words = List<Text>(), brackets = List<Int>()
  for piece in split_where(name, char => char is '(' | '[' | '{') {
    if not words.is_empty() { brackets.push(words.size) }
    words.append(words_of(piece))
  }

  NameKey { whole: stem(words), words, brackets }
}

// A plural may come at the end of a name or just before its brackets. Those are only punctuation,
// so it's enough that one of the two spellings has them.
fn NameKey.matches(self, other: NameKey) -> Bool {
  @whole == other.whole or @matches_at_bracket_of(other) or other.matches_at_bracket_of(self)
}

// "Fox Sparrows (Red)" has the halves "Fox Sparrows" and "Red". "Fox Sparrow, Red" matches it,
// since that can be cut into two halves with the same stems.
fn NameKey.matches_at_bracket_of(self, other: NameKey) -> Bool {
  other.brackets.any(at => @can_be_cut_into(other.words[..at], other.words[at..]))
}

fn NameKey.can_be_cut_into(self, first_half: [Text], second_half: [Text]) -> Bool {
  first_stem = stem(first_half)
  for cut in 1..@words.size {
    if stem(@words[..cut]) == first_stem and stem(@words[cut..]) == stem(second_half) {
      return true
    }
  }

  false
}

pub fn is_same_name(first: Str, second: Str) -> Bool { name_key(first).matches(name_key(second)) }

// Leaves off every final e and s, and ends "Veery" as it does "Veeries", so that a name and its
// plural agree without anyone knowing which is which.
fn stem(words: [Text]) -> Text {
  var key = without_odd_plurals(words.join(""))
  while key.size > 1 and (key.ends_with("s") or key.ends_with("e")) { key.truncate(key.size - 1) }
  if key.strip_suffix("y") is some(start) { "{start}i" } else { key }
}

fn without_odd_plurals(name: Str) -> Text {
  name.replace("geese", "goose").replace("mice", "mouse")
}

// No write-in may have such a name, and `named` finds the bird that does.
pub fn is_checklist_name(name: Str) -> Bool {
  key = name_key(name)
  checklist_keys.any(other => other.matches(key))
}

const checklist_keys: List<NameKey> = on_checklist.flat_map(keys_of)

// The key of a bird's title, and of its short name if it has one. A code has no key.
fn keys_of(bird: Bird) -> List<NameKey> {
  names: List<Text> = match bird {
    :species(_) => [bird.title()]
    :unidentified(group) => [bird.title(), group.name]
    :subspecies(_, _) => spellings(bird)
  }

  names.map(name => name_key(name))
}

// Returns the bird that has just this name or code. It never guesses.
//
// It looks twice, since each look finds names that the other can't. The stricter comes first, so
// that a bird which is spelled as typed wins over one that only has the same stem.
pub fn named(typed: Str, known: [Bird]) -> Bird? {
  find_by_spelling(typed, known) else find_by_key(typed, known)
}

// Takes a spelling as it stands, or with a plural's ending added. Only this finds a code such as
// "MALL", or "gull sp." Those have no keys, since a key also bars a write-in from having the name.
fn find_by_spelling(typed: Str, known: [Bird]) -> Bird? {
  wanted = words_of(typed).join("")
  known.first_where(
    bird => spellings(bird).any(name => is_or_is_plural_of(wanted, words_of(name).join("")))
  )
}

// Compares stems, as `is_same_name` does, so that the form offers no write-in that the count would
// take for another bird. Only this finds "Dovekie" for a bird that was written in as "Dovekies", or
// a plural before the brackets, as in "Dark-eyed Juncos (Oregon)".
fn find_by_key(typed: Str, known: [Bird]) -> Bird? {
  key = name_key(typed)
  known.first_where(bird => keys_of(bird).any(other => other.matches(key)))
}

// Finds a write-in again by its name, even if that's also a code on the checklist.
pub fn write_in_named(title: Str, known: [Bird]) -> Bird? {
  named(title, known.filter(bird => not bird.is_on_checklist()))
}

// Returns the birds that have a word beginning with each word typed, with an exact match first.
pub fn search(typed: Str, known: [Bird]) -> List<Bird> {
  starts = words_of(typed)
  var found = known.filter(bird => {
    words = words_of(spellings(bird).join(" "))
    starts.all(start => words.any(word => word.starts_with(start)))
  })

  found.sort_by(bird => bird.guide_order())
  if named(typed, known) is some(exact) { found.insert(0, exact) }
  without_repeats(found)
}

pub fn is_or_is_plural_of(typed: Str, name: Str) -> Bool {
  if name.strip_suffix("y") is some(start) and typed.strip_prefix(start) == "ies" { return true }
  ending = without_odd_plurals(typed).strip_prefix(name).map(rest => "{rest}")
  typed == name or ending is some("" | "s" | "es")
}

// Each way that a bird's name may be typed.
fn spellings(bird: Bird) -> List<Text> {
  match bird {
    :species(:listed(species)) => [species.title, species.code]
    :unidentified(group) => [
      bird.title(),
      group.name,
      "{group.name} sp.",
      "{group.name} spp.",
      "{group.name} species",
    ]
    else => [bird.title()] + Form.all.filter(it => form(it) == bird).map(short_name)
  }
}

// Birders say "Oregon Junco" for the Oregon form of the Dark-eyed Junco.
fn short_name(subspecies: Form) -> Text {
  (whole, last_word) = subspecies.species.title.cut_last(' ')
  "{subspecies.label} {last_word else whole}"
}
