// The ways in which a program can go wrong as it runs.

import ./program { Place }

pub table Reason   | description: Str {
  stack_underflow  | "took more from the stack than its procedure had put there"
  stack_overflow   | "needed a larger stack than stack_words allows"
  division_by_zero | "divided by zero"
  no_such_global   | "used an index outside the globals"
  negative_size    | "asked for a block of negative size"
  out_of_memory    | "asked for a block that the heap has no room for"
  not_an_address   | "used a word that isn't in any block as an address"
  outside_block    | "reached outside its block"
  // Only the report has a limit on its steps.
  too_many_steps   | "was still to come after max_steps"
  // Only the reference machine can tell this, as the real one's words have no types.
  misused_address  | "disguised an address, made one up, or depended on its value"
}

pub data Fault { reason: Reason, place: Place }

Fault is Shown {
  fn text(self) -> Text { "{@place} {@reason.description}" }
}
