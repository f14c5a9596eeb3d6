import ./birds { on_checklist }
import ./naming { named }

test "a name that doesn't name one bird can't be written in" {
  expect is_uncertain(each(" ", "(-)", "alcid sp.", "Unidentified jaeger", "Iceland/Glaucous Gull"))
}

test "a name that doubts itself can't be written in" {
  expect is_uncertain(
    each(
      "gull species",
      "alcid species",
      "unid. alcid",
      "Smew?",
      "possible Smew",
      "Mallard x Gadwall",
    )
  )
}

test "no punctuation hides a doubt, or a vague name" {
  mark = each("!", "*", ";", "\"", "[", "]", "“", "\u{200b}")
  for name in ["", "alcid sp", "possible Smew", "Smew\u{ff1f}", "Smew ❓"] {
    expect is_uncertain("{mark}{name}{mark}")
  }

  for name in ["large gull", "female titmice", "Downies"] {
    expect looks_vague("{mark}{name}{mark}")
  }

  expect named("Mallard{mark}?", on_checklist) is none
}

test "a name looks vague if it's only a kind of bird, or a checklist name with nothing new in it" {
  expect looks_vague(
    each(
      "large gull",
      "seagulls",
      "some kind of duck",
      "raptor",
      "merganser",
      "Black-backed Gull",
      "female Mallard",
      "Mallard duck",
      "Herring Gull (immature)",
    )
  )
}

test "a real bird isn't questioned just because each of its words is on the checklist somewhere" {
  name = each(
    "Dovekie",
    "Common Gull",
    "Little Gull",
    "Black Tern",
    "Barn Owl",
    "Northern Hawk Owl",
    "Lesser Black-backed Gull",
    "Surf Scoter",
    "Herring Gull (Vega)",
    "Red Crossbill (Type 10)",
  )
  expect not is_uncertain(name) and not looks_vague(name)
}
