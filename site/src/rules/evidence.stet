// Which sightings need a description, and whether they have one.
import unicode
import ./birds { Bird }
import ./seasons { Season, usual_most }
import ./sightings { Note, Sighting }

pub type Surprise = rare | high_count(usual: Int)
pub type Standing = ordinary | described | unconfirmed

pub fn surprise(bird: Bird, count: Int, season: Season) -> Surprise? {
  spec most = usual_most(bird, season)
  claim if count > 0 { (result is none) == (count <= most) }
  claim if result is some(why) {
    why == if most == 0 { :rare } else { :high_count(most) }
  }

  usual = usual_most(bird, season)
  if usual == 0 { return :rare }
  if count > usual { :high_count(usual) } else { none }
}

// Any words will do, or a number, but a dash or a question mark describes nothing.
pub fn has_words(text: Str) -> Bool {
  text.chars.any(char => unicode.is_letter(char) or unicode.is_digit(char))
}

// A rare bird needs its field marks, and a high count needs to say how it was made.
pub fn standing(note: Note, season: Season) -> Standing {
  spec usual = usual_most(note.bird, season)
  claim (result == :ordinary) == (note.count <= usual)
  claim if usual == 0 { (result == :described) == has_words(note.details.marks) }
  claim if 0 < usual < note.count {
    (result == :described) == has_words(note.details.how_counted)
  }

  // Nothing passes as described without a word written, even if it has a photo.
  claim if result == :described {
    has_words(note.details.marks) or has_words(note.details.how_counted)
  }

  has_answer = match surprise(note.bird, note.count, season) {
    none => return :ordinary
    some(:rare) => has_words(note.details.marks)
    some(:high_count(_)) => has_words(note.details.how_counted)
  }

  if has_answer { :described } else { :unconfirmed }
}

pub data Unusual { seen: Sighting, surprise: Surprise }

pub fn Unusual.description(self) -> Text {
  if @surprise is :rare { @seen.note.details.marks } else { @seen.note.details.how_counted }
}

pub fn unusual_among(sightings: [Sighting], season: Season) -> List<Unusual> {
  // Evidence is asked for each sighting that's above the usual number, once, and for no other.
  claim result.map(unusual => unusual.seen)
    == sightings.filter(seen => seen.note.count > usual_most(seen.note.bird, season))
  claim every unusual in result {
    unusual.surprise == surprise(unusual.seen.note.bird, unusual.seen.note.count, season)
  }

  // Nothing is marked without being asked about, and answering what's asked takes the mark off.
  claim every seen in sightings {
    standing(seen.note, season) != :unconfirmed or any unusual in result { unusual.seen == seen }
  }

  claim every unusual in result {
    (standing(unusual.seen.note, season) == :unconfirmed) != has_words(unusual.description())
  }

  sightings.filter_map(
    seen => surprise(seen.note.bird, seen.note.count, season)
      .map(why => Unusual { seen, surprise: why })
  )
}
