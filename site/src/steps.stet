// The parts of the form, which can be filled in in any order.
pub table Step | title: Str {
  parties      | "Parties"
  sightings    | "Sightings"
  field_return | "Return"
}

pub var current = Step.parties

pub fn go_to(step: Step) { @current = step }
