import locale
import ../rules/shift { Shift }

// The top of each of a shift's screens. Its children are that screen's buttons.
pub view ShiftHeading(title: Str, shift: Shift, children: view()) {
  <header class="row">
    <hgroup>
      <h1>{title}</h1>
      <p>
        "{shift.sorter} · {locale.date_time(shift.started)} · scale reads to {shift.scale.show(shift.scale.step)} ct"
      </p>
      if shift.supervisor is some(supervisor) {
        <p>
          "Supervisor {supervisor.name} · scale reads to {supervisor.scale.show(supervisor.scale.step)} ct"
        </p>
      }
    </hgroup>
    <div class="row buttons">children()</div>
  </header>
}
