// Reads the notes that a party sent by message, which have a sighting on each line.
import time { TimeOfDay }
import ./area { Place }
import ./birds { Bird }
import ./naming { is_or_is_plural_of, named, words_of }
import ./parties { Party }
import ./sightings { Count, Note }

// A line that can't be read with certainty is handed back, and never guessed at or dropped.
pub data Reading { notes: List<Note> = [], unread: List<Text> = [] }

pub fn read_notes(text: Str, party: Party, known: [Bird]) -> Reading {
  var reading = Reading {}
  for line in text.lines() {
    if line.is_blank() { continue }
    if read_line(line, party, known) is some(note) {
      reading.notes.push(note)
    } else {
      reading.unread.push(line)
    }
  }

  reading
}

// The number, the bird, the time and the place may come in any order.
fn read_line(line: Str, party: Party, known: [Bird]) -> Note? {
  (place, rest) = cut_place(line.lower_ascii())
  words = split_up(rest)
  [number] = words.filter(word => is_numeric(word) and not word.has(':')) else return none
  clocks = words.filter(word => is_numeric(word) and word.has(':'))
  if clocks.size > 1 { return none }
  name = words.filter(word => not is_numeric(word) and word is not "at" | "the" | "x").join(" ")

  var note = Note { bird: try read_bird(name, known), count: try read_count(number), place }
  if clocks is [clock] { note.time = try read_time(clock, party) }
  note
}

fn cut_place(line: Str) -> (Place?, Text) {
  for place in Place.all {
    name = place.title.lower_ascii().replace("the ", "")
    if line.contains(name) { return (place, line.replace(name, " ")) }
  }

  (none, line)
}

// Keeps "1,200" and "8:40 am" each in one piece.
fn split_up(line: Str) -> List<Text> {
  spaced = "{line} ".replace("\t", " ").replace(", ", " ").replace(": ", " ")
  joined = spaced.replace(" am ", "am ").replace(" pm ", "pm ")
  joined.words().list().map(word => "{word}")
}

fn is_numeric(word: Str) -> Bool { word.bytes.any(byte => byte.is_digit()) }

// A code takes no plural here, since "snows" are geese and SNOW is an owl.
fn read_bird(name: Str, known: [Bird]) -> Bird? {
  bird = try named(name, known)
  :species(:listed(species)) = bird else return bird
  (typed, code) = (words_of(name).join(""), species.code.lower_ascii())
  if typed != code and is_or_is_plural_of(typed, code) { none } else { bird }
}

// A count is written plainly, so "0840", which may be a time, isn't one.
fn read_count(word: Str) -> Count? {
  number = try word.replace(",", "").parse_digits(10)
  if word != "{number}" and word != number.with_commas() { return none }
  Count.of(number)
}

// A bare "1:15" is in the afternoon if that's when the party was out.
fn read_time(word: Str, party: Party) -> TimeOfDay? {
  (hours, some(minutes)) =
    (word.strip_suffix("am") else word.strip_suffix("pm") else word).cut(':') else return none
  (hour, minute) = (try hours.parse_digits(10), try minutes.parse_digits(10))
  as_written = try TimeOfDay.of(hour, minute, 0)
  if hour == 0 or hour > 12 { return as_written }
  if word.ends_with("am") { return TimeOfDay.of(hour % 12, minute, 0) }

  afternoon = try TimeOfDay.of(hour % 12 + 12, minute, 0)
  is_afternoon =
    word.ends_with("pm") or (party.was_out_at(afternoon) and not party.was_out_at(as_written))
  if is_afternoon { afternoon } else { as_written }
}
