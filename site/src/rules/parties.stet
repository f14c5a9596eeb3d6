// The walking parties, and the effort that they put in.
import time { TimeOfDay }
import ./area { Place }

pub const neighbor_meters = 1500

pub type PartyId = distinct Int
pub type Minutes = Int where 0 <= it <= 1440, "Enter whole minutes, from 0 to 1,440."

pub data Party {
  key id: PartyId,
  name: Text,
  walkers: Text = "",
  route: List<Place>,
  start: TimeOfDay,
  finish: TimeOfDay,
  rest: Minutes = 0,
  // An id comes up again in another count, or after an Undo. So a party gets a random stamp when
  // it's added or its count is opened, and keeps it through every edit.
  stamp: Int? = none,
} where rest < minutes_between(start, finish)

// Tells a party from any other that this browser has had, whatever their names.
pub type PartyKey = (PartyId, Int?)

pub fn Party.key(self) -> PartyKey { (@id, @stamp) }

pub fn Party.without_stamp(self) -> Party { Party { ..self, stamp: none } }

pub fn minutes_between(from: TimeOfDay, to: TimeOfDay) -> Int {
  (to.hour - from.hour) * 60 + to.minute - from.minute
}

// The time that the party spent counting. It's the same however many people walked together.
pub fn Party.minutes(self) -> Int {
  claim 0 < result < 24 * 60
  claim result + @rest == (@finish.hour * 60 + @finish.minute) - (@start.hour * 60 + @start.minute)

  minutes_between(@start, @finish) - @rest
}

pub fn Party.was_out_at(self, moment: TimeOfDay) -> Bool {
  minutes_between(@start, moment) >= 0 and minutes_between(moment, @finish) >= 0
}

pub fn Party.is_neighbor_of(self, other: Party) -> Bool {
  @id != other.id
    and @route.any(stop => other.route.any(theirs => stop.is_within(neighbor_meters, theirs)))
}

pub type Rate = Decimal(2)

// Returns birds per hour of effort, or none if there was no effort to divide by.
pub fn per_hour(birds: Int, minutes: Int) -> Rate? {
  claim (result is none) == (minutes <= 0)

  // The rate is within half a hundredth of the exact one.
  claim if result is some(rate) {
    (rate.units * minutes - birds * 60 * 100).abs() * 2 <= minutes
  }

  if minutes <= 0 { return none }
  Rate.units((birds * 12_000 + minutes).floor_div(minutes * 2))
}
