import ./birds { form, listed }

const gull = Bird.unidentified(:gull)
const duck = Bird.unidentified(:duck)
const scaup = Bird.unidentified(:scaup)

expect species_among([]).is_empty()

test "an unidentified gull adds a species only if no kind of gull was identified" {
  expect species_among([gull, listed(:mallard), gull]) == [gull, listed(:mallard)]
  expect species_among([gull, listed(:herring_gull)]) == [listed(:herring_gull)]
  expect species_among([form(:kumliens_gull), gull]) == [listed(:iceland_gull)]
}

test "a gull that was written in is a kind of gull too" {
  ivory_gull = Bird.species(:write_in("Ivory Gull", :gull))
  expect species_among([gull, ivory_gull]) == [ivory_gull]
}

test "a junco is a kind of sparrow, and a robin is a kind of thrush" {
  (junco, robin) = (listed(:dark_eyed_junco), listed(:american_robin))
  expect species_among([:unidentified(:sparrow), junco, :unidentified(:thrush), robin])
    == [junco, robin]
}

test "an unidentified scaup is a kind of duck, and can't be a Mallard" {
  expect species_among([duck, scaup]) == [scaup]
  expect species_among([duck, scaup, listed(:mallard)]) == [scaup, listed(:mallard)]
  expect species_among([duck, scaup, listed(:lesser_scaup)]) == [listed(:lesser_scaup)]
}

test "subspecies count as their one species, with or without it" {
  junco = listed(:dark_eyed_junco)
  expect species_among([form(:oregon_junco), form(:slate_junco)]) == [junco]
  expect species_among([form(:oregon_junco), junco, form(:slate_junco)]) == [junco]
}
