import ./birds { form, listed, on_checklist }
import ./checklist { Listed }
import ./helpers { at, plural_of, walking }

fn reading_of(line: Str) -> Note? {
  read_line(line, Party { ..walking(1, [:dunes]), finish: at(14, 0) }, on_checklist)
}

test "a line is read in any of the ways that people write one" {
  line = each(
    "12 mallards 8:40 Mill Pond",
    "Mallard, 12, 08:40, mill pond",
    "8:40 AM\tMALL\t12\tMill Pond",
    "Mallard: 12 at the Mill Pond at 8:40am",
  )
  expect reading_of(line)
    == Note { bird: listed(:mallard), count: 12, time: at(8, 40), place: :mill_pond }
}

test "a pasted line needs only the bird and its number" {
  expect reading_of("1,200 gulls") == Note { bird: :unidentified(:gull), count: 1200 }
}

test "a subspecies is read with its plural before the brackets" {
  expect reading_of("7 Yellow-rumped Warblers (Myrtle)")
    == Note { bird: form(:myrtle_warbler), count: 7 }
}

test "a time is put in the half of the day that was meant" {
  times = ["1:15", "13:15", "1:15 am", "7:30", "7:30 pm", "12:05", "12:05 am"].map(
    clock => reading_of("1 owl {clock}")?.time?.hour else -1
  )
  expect times == [13, 13, 1, 7, 19, 12, 0]
}

test "a leading 0 doesn't keep a time in the morning, if the party was only out at the later one" {
  party = Party { ..walking(1, [:dunes]), start: at(6, 0), finish: at(18, 0) }
  expect read_line("1 great horned owl 05:50", party, on_checklist)?.time == at(17, 50)
}

test "a doubtful line is left for the leader" {
  line = each(
    "mallard",
    "0 mallard",
    "-3 mallard",
    "10-15 mallard",
    "1,5 mallard",
    "3 4 mallard",
    "3 malard",
    "3 mallard?",
    "3 mallard 25:00",
    "3 mallard 8:00 9:00",
    "3 mallard dunes mill pond",
  )
  expect reading_of(line) is none
}

test "no line is lost" (text: Text) {
  reading = read_notes(text, walking(1, [:dunes]), [listed(:mallard)])
  expect reading.notes.size + reading.unread.size == text.lines().count(line => not line.is_blank())
}

test "each species is read by its code in any case and by its name's plural, and by no longer code" {
  for species in Listed.all {
    (code, lower) = ("{species.code}", species.code.lower_ascii())
    for name in [code, lower, "{code[..1]}{lower[1..]}", plural_of(species.title)] {
      expect reading_of("2 {name}")?.bird == listed(species)
    }

    for ending in ["s", "S", "es", "'s", "’s", "s.", " s", "(s)"] {
      expect reading_of("2 {code}{ending}") is none and reading_of("{lower}{ending} 2") is none
    }
  }
}

type Digits = List<u8> where it.size <= 7

test "a count is read just when it's written as the page would, with or without commas" (
  typed: Digits,
) {
  word = typed.map(it => ["0", "0", "1", "8", ","][it % 5]).join("") + "4"
  number = word.replace(",", "").to_int() else panic("it has only digits")
  is_plain = word == "{number}" or word == number.with_commas()
  expect reading_of("mallard {word}")?.count == if is_plain { Count.of(number) } else { none }
}

test "the page can't know that a plain number was a time, or that a place was part of a name" {
  expect reading_of("mallard 1030") == Note { bird: listed(:mallard), count: 1030 }
  expect reading_of("2 salt marsh sparrow")
    == Note { bird: :unidentified(:sparrow), count: 2, place: :salt_marsh }
}

test "a remark that looks like a sighting is read as one" {
  (line, reading) = each(
    ("great horned owl at 6", "6 Great Horned Owl"),
    ("home at 12", "12 Hooded Merganser"),
    ("212 birds", "212 Unidentified bird"),
  )
  expect reading_of(line)?.title() == reading
}

test "a line whose number is followed by a no-break space is handed back" {
  expect reading_of("3\u{a0}mallard") is none
}

// Only pasted notes refuse this. The Bird field shows her what it found.
expect named("snows", on_checklist) == listed(:snowy_owl)
