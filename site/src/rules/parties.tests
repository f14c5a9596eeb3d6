import ./area
import ./helpers { at, walking }

expect per_hour(100, 90) == some(66.67)
expect per_hour(1, 480) == some(0.13)
expect per_hour(5, 0) is none

expect area.kilometers([]) == 0.0

test "a route is as long as its legs" {
  // These legs are 1,140 and 1,059 meters long.
  expect area.kilometers([:cedar_ridge, :hemlock_woods, :mill_pond]).to_fixed(2) == "2.20"
}

test "breaks aren't effort" {
  party = Party { ..walking(1, [:dunes]), start: at(7, 45), finish: at(12, 10), rest: 25 }
  expect party.minutes() == 240
  expect party.was_out_at(at(7, 45)) and party.was_out_at(at(12, 10))
  expect not party.was_out_at(at(7, 44)) and not party.was_out_at(at(12, 11))
}

test "parties are neighbors if any of their stops are close" {
  beach = walking(1, [:dunes, :lighthouse])
  marsh = walking(2, [:hale_farm, :mud_flats])
  expect beach.is_neighbor_of(marsh) and marsh.is_neighbor_of(beach)
  expect not beach.is_neighbor_of(beach)

  // The wharf is 1,492 meters from the dunes, and 1,692 from Long Beach.
  expect walking(3, [:town_wharf]).is_neighbor_of(walking(4, [:dunes]))
  expect not walking(3, [:town_wharf]).is_neighbor_of(walking(4, [:long_beach]))
}
