// A party as it's being entered, and what stops it from being saved.
import text_search
import time { TimeOfDay }
import unicode
import ./area { Place }
import ./parties { Minutes, Party, PartyId, minutes_between }

pub data PartyDraft {
  id: PartyId? = none,
  name: Text = "",
  walkers: Text = "",
  route: List<Place> = [],
  start: TimeOfDay? = none,
  finish: TimeOfDay? = none,
  rest: Minutes? = none,
}

pub table PartyProblem | message: Str {
  no_name              | "Give the party a name."
  name_taken           | "Another party has that name."
  no_hours             | "Say when the party set out and finished."
  backward             | "The party has to finish after it set out, on the same day."
  all_rest             | "The breaks leave no time for counting."
  no_route             | "Pick at least one stop on the map."
}

// The notebook gives a new party its real id.
pub const unsaved = PartyId(0)

pub fn PartyDraft.from(party: Party) -> PartyDraft {
  PartyDraft {
    id: party.id,
    name: party.name,
    walkers: party.walkers,
    route: party.route,
    start: party.start,
    finish: party.finish,
    rest: party.rest,
  }
}

pub fn PartyDraft.to_party(self, others: [Party]) -> Party fails PartyProblem {
  // A party's effort and its neighbors come from just the hours and the stops that were entered.
  claim if succeeds {
    @start == result.start
      and @finish == result.finish
      and result.rest == (@rest else 0)
      and result.route == @route
  }

  name = unicode.trim(@name)
  if name.is_blank() { fail PartyProblem.no_name }
  if others.any(other => other.id != @id and text_search.equals_no_case(other.name, name)) {
    fail PartyProblem.name_taken
  }

  start = @start else fail PartyProblem.no_hours
  finish = @finish else fail PartyProblem.no_hours
  rest = @rest else 0
  if minutes_between(start, finish) <= 0 { fail PartyProblem.backward }
  if minutes_between(start, finish) <= rest { fail PartyProblem.all_rest }
  if @route.is_empty() { fail PartyProblem.no_route }
  Party {
    id: @id else unsaved,
    name,
    walkers: unicode.trim(@walkers),
    route: @route,
    start,
    finish,
    rest,
  }
}
