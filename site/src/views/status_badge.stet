import ../rules/shift { Stage }
import ./older_saves

table status(stage: Stage, has_other_copy: Bool) -> (Str, Literal) {
  _                                  | true => ("Copy to compare", "danger")
  :sorting                           | _    => ("Sorting", "primary")
  :weighing                          | _    => ("Weighing back", "warning")
  :closed(:balanced)                 | _    => ("Balanced", "success")
  :handed_over                       | _    => ("Waiting for a supervisor", "danger")
  :counting(_)                       | _    => ("Supervisor counting", "warning")
  :unsigned                          | _    => ("Unsigned", "warning")
  :signed(it)                        | _    => (it.settlement.label, if it.settlement == :cleared { "success" } else { "danger" })
  :closed(:before_hand_overs(cause)) | _    => (older_saves.status(cause), "danger")
}

pub view StatusBadge(stage: Stage, has_other_copy: Bool) {
  (label, tone) = status(stage, has_other_copy)

  <span class="badge {tone}">{label}</span>
}
