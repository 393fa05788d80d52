// What the page says of a shift that closed before there were hand-overs.
import ../rules/shift { Cause }

pub table status(cause: Cause) -> Str {
  :referred => "Referred"
  :stopped  => "Stopped"
}

pub table headline(cause: Cause) -> Str {
  :referred => "Call a supervisor"
  :stopped  => "Stopped for a supervisor"
}

pub table advice(cause: Cause) -> Str {
  :referred => "A difference remains that rechecking can't settle. Leave the trays sealed, and stay at the bench."
  :stopped  => "The weigh-back wasn't finished, so this shift hasn't balanced. Stay at the bench."
}
