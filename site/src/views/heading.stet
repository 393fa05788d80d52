import locale
import ../rules/readings { parcel_letter }
import ../rules/shift { Shift }

// The top of each of a shift's screens. Its children are that screen's buttons.
pub view ShiftHeading(title: Str, shift: Shift, children: view()) {
  <header class="row">
    <hgroup>
      <h1>{title}</h1>
      <p>
        "{shift.sorter} · {locale.date_time(shift.started)} · scale reads to {shift.scale.step_text()} ct"
      </p>
      if shift.supervisor is some(supervisor) {
        <p>"Supervisor {supervisor.name} · scale reads to {supervisor.scale.step_text()} ct"</p>
      }
    </hgroup>
    <div class="row buttons">children()</div>
  </header>
}

pub view ParcelHeading(number: Int, reference: Str) {
  <h2>"Parcel {parcel_letter(number)} · {reference}"</h2>
}
