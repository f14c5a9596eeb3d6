import time { TimeOfDay }
import ./area { Place }
import ./parties { Party, PartyId }

pub fn at(hour: Int, minute: Int) -> TimeOfDay {
  TimeOfDay.of(hour, minute, 0) else panic("tests give real times")
}

// A party that was out from eight until noon.
pub fn walking(id: Int, route: [Place]) -> Party {
  Party {
    id: PartyId(id),
    name: "Party {id}",
    route: copy route,
    start: at(8, 0),
    finish: at(12, 0),
  }
}
