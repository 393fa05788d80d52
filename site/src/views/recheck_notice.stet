// Says which trays to recheck. It doesn't say whether the count or the weight is out, or which way.
import icons { Icon }
import ../rules/shift { Shift }
import ./due_trays { DueTrays }

pub view RecheckNotice(shift: Shift, on.begin) {
  <section class="card stack">
    <p class="eyebrow"><Icon name={icons.search}/>" Recheck {shift.round}"</p>
    <h2>
      if shift.round == 1 { "The figures don't agree yet" } else { "The figures still don't agree" }
    </h2>
    <p id="why">
      "The difference is in the part of the sorting that's marked on the map. Look in your scoop and tweezers, and under the pad. Then recheck just "
      if shift.due.size == 1 { "this tray." } else { "these trays." }
    </p>
    <DueTrays shift={shift}/>
    <small class="muted">"Your earlier readings stay on the record."</small>
    <button class="primary" autofocus aria-describedby="why" on.click={on.begin()}>
      "Begin the recheck"
    </button>
  </section>
}
