import ./naming { is_same_name }

test "a vague name agrees with the exact names under it, and with no others" {
  duck = Bird.unidentified(:duck)
  expect duck.agrees_with(listed(:mallard)) and listed(:lesser_scaup).agrees_with(duck)
  expect duck.agrees_with(:unidentified(:scaup)) and duck.agrees_with(form(:eurasian_teal))
  expect not duck.agrees_with(listed(:herring_gull))
  expect not listed(:mallard).agrees_with(:unidentified(:scaup))
}

test "a subspecies agrees with its species, but not with another subspecies" {
  expect form(:oregon_junco).agrees_with(listed(:dark_eyed_junco))
  expect not form(:oregon_junco).agrees_with(form(:slate_junco))
}

test "no two birds on the checklist share a name or a code" {
  for bird in on_checklist {
    expect on_checklist.count(other => is_same_name(bird.title(), other.title())) == 1
  }

  expect Set.of(Listed.all.map(species => "{species.code}")).size == Listed.all.size
}
