import test_tabs { css, open_tab }

with test_tabs

test "every line of the example's return reads back" {
  tab = open_tab("/")
  tab.click("Return")
  expect tab.texts(css(".species tbody tr")) == [
    "1 Canada Goose 175 −85 90 5.45",
    "2 Mallard 46 46 2.79",
    "3 American Black Duck 64 64 3.88",
    "4 Unidentified scaup Adds a species: no scaup was identified 150 150 9.09",
    "5 Bufflehead 14 14 0.85",
    "– Unidentified duck Adds no species: may be Mallard 12 12 0.73",
    "6 Dunlin 390 390 23.64",
    "7 Herring Gull 48 48 2.91",
    "– Unidentified gull Adds no species: may be Herring Gull 60 60 3.64",
    "8 Common Loon 3 3 0.18",
    "9 Northern Harrier 2 2 0.12",
    "10 Unidentified accipiter Adds a species: no accipiter was identified 1 1 0.06",
    "11 Great Horned Owl 1 1 0.06",
    "12 Snowy Owl 1 1 0.06",
    "13 Black-capped Chickadee 29 29 1.76",
    "14 Horned Lark 35 35 2.12",
    "15 American Robin Unconfirmed 420 420 25.45",
    "16 Cedar Waxwing 55 55 3.33",
    "17 Snow Bunting 40 40 2.42",
    "18 Dark-eyed Junco 9 9 0.55",
    "18 Dark-eyed Junco (Slate-colored) Counts as Dark-eyed Junco 22 22 1.33",
    "18 Dark-eyed Junco (Oregon) Unconfirmed Counts as Dark-eyed Junco 1 1 0.06",
    "19 Yellow-rumped Warbler (Myrtle) Counts as Yellow-rumped Warbler 7 7 0.42",
    "20 Northern Cardinal 6 6 0.36",
  ]
}
