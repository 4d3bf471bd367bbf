// Carries an object's values from one call to the next.
import ./contents { Possible, State }
import ./refusals { Refusal }

// What an object's modes, interlocks and switches may have, and which of them other code may
// change.
pub data Standing { values: State = Map(), unsteady: Set<Text> = Set() }

pub fn Standing.values_of(self, attribute: Str) -> [Possible] {
  if @values.get(attribute) is some(values) { values } else { [] }
}

// Whether a value that's refused may be among the attribute's.
pub fn Standing.may_be_refused_by(self, refusal: Refusal) -> Bool {
  claim result or not refusal.may_meet(@values_of(refusal.attribute))

  not refusal.hits(@values_of(refusal.attribute)).is_empty()
}

// `left` has what a call may leave in the attributes, and `unsettled` those that may go on
// changing.
pub fn Standing.after(take self, left: State, unsettled: Set<Text>) -> Standing {
  for attribute, edit values in @values {
    values = contents.after(values, left.get(attribute) else continue, none)
  }

  @unsteady.add_all(unsettled)
  self
}
