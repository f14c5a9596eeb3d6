// The parts of the form, which can be filled in in any order.
import ./count

pub table Step | title: Str {
  parties      | "Parties"
  sightings    | "Sightings"
  flocks       | "Flocks"
  evidence     | "Evidence"
  field_return | "Return"
}

pub var current = Step.parties

pub fn go_to(step: Step) { @current = step }

// How many things a step is waiting for the leader to see to.
pub fn waiting_in(step: Step) -> Int {
  match step {
    :flocks => count.suggestions.size
    :evidence => count.unconfirmed
    else => 0
  }
}
