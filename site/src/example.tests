import ./rules/field_return { compile }
import ./rules/suggestions { suggest }

test "the example comes to what was worked out by hand" {
  sheet = compile(winter_count())

  // The parties wrote down 198, 803, 131 and 459 birds, of which 85 geese were seen twice.
  expect sheet.birds == 1506
  expect sheet.minutes == 240 + 300 + 180 + 270
  expect sheet.birds_per_hour == some(91.27)

  // 18 species were identified, and the scaup and the accipiter add one each.
  expect sheet.species.size == 20
}

test "the example has three flocks to settle" {
  pairs = suggest(winter_count())
    .map(card => ([card.first] + card.others).map(seen => seen.note.title()).join(", "))
  expect pairs == [
    "180 Dunlin, 210 Dunlin",
    "60 Unidentified gull, 48 Herring Gull",
    "24 Cedar Waxwing, 31 Cedar Waxwing",
  ]
}
