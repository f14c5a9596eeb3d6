// The made-up count area, Tern Hollow. Positions are in tens of meters east and south of the map's
// top left corner.
pub table Place | title: Str      | x: Int | y: Int {
  cedar_ridge   | "Cedar Ridge"   | 65     | 70
  hemlock_woods | "Hemlock Woods" | 175    | 40
  mill_pond     | "Mill Pond"     | 140    | 140
  village_green | "Village Green" | 280    | 80
  town_wharf    | "Town Wharf"    | 345    | 160
  old_orchard   | "Old Orchard"   | 60     | 225
  hale_farm     | "Hale Farm"     | 95     | 330
  reed_beds     | "Reed Beds"     | 215    | 230
  salt_marsh    | "Salt Marsh"    | 230    | 330
  mud_flats     | "Mud Flats"     | 335    | 285
  beach_road    | "Beach Road"    | 420    | 55
  dunes         | "The Dunes"     | 490    | 125
  long_beach    | "Long Beach"    | 505    | 215
  lighthouse    | "Lighthouse"    | 460    | 300
}

const meters_a_unit = 10

fn Place.square_meters_to(self, other: Place) -> Int {
  (east, south) = ((other.x - @x) * meters_a_unit, (other.y - @y) * meters_a_unit)
  east * east + south * south
}

pub fn Place.is_within(self, meters: Int, other: Place) -> Bool {
  @square_meters_to(other) <= meters * meters
}

pub fn Place.kilometers_to(self, other: Place) -> F64 {
  F64(@square_meters_to(other)).sqrt() / 1000.0
}

// The length of a route, in straight lines from stop to stop.
pub fn kilometers(route: [Place]) -> F64 {
  var length = 0.0
  for stop in 1..route.size { length += route[stop - 1].kilometers_to(route[stop]) }
  length
}
