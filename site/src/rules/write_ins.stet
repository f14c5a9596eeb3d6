// Birds that aren't on the checklist. Each is a kind of something that is, such as a gull or a
// junco, so that the rules for counting species apply to it too.
import ./birds { Bird }
import ./naming { words_of }

// A name such as "alcid sp." or "Iceland/Glaucous Gull" mustn't pass for a species of its own.
pub fn can_write_in(name: Str) -> Bool {
  words = words_of(name)
  not name.is_blank()
    and not words.is_empty()
    and not name.has('/')
    and not words.any(word => word is "sp" | "spp" | "or" | "unidentified" | "unknown")
}

// A kind of a group is a new species, and a kind of a species is a subspecies.
pub fn write_in(name: Str, kind_of: Bird) -> Bird {
  claim kind_of is :subspecies(_, _) or kind_of.includes(result)

  match kind_of {
    :unidentified(group) => :species(:write_in(name.trim(), group))
    :species(species) | :subspecies(species, _) => :subspecies(species, name.trim())
  }
}

pub fn parent_of(bird: Bird) -> Bird {
  if bird is :subspecies(species, _) { :species(species) } else { :unidentified(bird.group()) }
}

// Takes "Herring Gull (Vega)" for a Herring Gull, and "Ivory Gull" for a gull.
pub fn likely_parent(name: Str, known: [Bird]) -> Bird {
  words = words_of(name)
  species =
    known.first_where(bird => bird is :species(_) and begins_with(words, words_of(bird.title())))
  group = known.first_where(bird => bird is :unidentified(it) and words.last() == it.name)
  species else group else :unidentified(:bird)
}

fn begins_with(words: [Text], start: [Text]) -> Bool {
  words.size >= start.size and words[..start.size] == start
}
