import ../rules/shift { Stage }

table status(stage: Stage, has_other_copy: Bool) -> (Str, Literal) {
  _                  | true => ("Copy to compare", "danger")
  :sorting           | _    => ("Sorting", "primary")
  :weighing          | _    => ("Weighing back", "warning")
  :closed(:balanced) | _    => ("Balanced", "success")
  :closed(:referred) | _    => ("Referred", "danger")
  :closed(:stopped)  | _    => ("Stopped", "danger")
  :handed_over       | _    => ("Waiting for a supervisor", "danger")
  :counting(_)       | _    => ("Supervisor counting", "warning")
  :unsigned          | _    => ("Unsigned", "warning")
  :signed(it)        | _    => (it.settlement.label, if it.settlement == :cleared { "success" } else { "danger" })
}

pub view StatusBadge(stage: Stage, has_other_copy: Bool) {
  (label, tone) = status(stage, has_other_copy)

  <span class="badge {tone}">{label}</span>
}
