// The top of the record, which says how the shift stands.
import icons { Icon }
import locale
import ../rules/findings
import ../rules/readings { by_sorter }
import ../rules/shift { HandOver, Shift, Signature, Stage }

table headline(stage: Stage, has_other_copy: Bool) -> Str {
  :closed(:balanced) | false => "Every stone is accounted for"
  :closed(:balanced) | true  => "Call a supervisor"
  :closed(:referred) | _     => "Call a supervisor"
  :closed(:stopped)  | _     => "Stopped for a supervisor"
  :signed(it)        | _     => it.settlement.label
  _                  | _     => "Unsigned"
}

table advice(stage: Stage, has_other_copy: Bool) -> Str {
  :closed(:balanced) | false                              => "The counts match, and the weights are within the scale's rounding. Hand in your sealed trays."
  :closed(:balanced) | true                               => "This copy agrees with its log, but another is different. Leave the trays sealed, and stay at the bench."
  :closed(:referred) | _                                  => "A difference remains that rechecking can't settle. Leave the trays sealed, and stay at the bench."
  :closed(:stopped)  | _                                  => "The weigh-back wasn't finished, so this shift hasn't balanced. Stay at the bench."
  :signed(Signature { settlement: :cleared, .. }) | false => "Every tray has been read, and every parcel balances. Hand in the sealed trays."
  :signed(Signature { settlement: :cleared, .. }) | true  => "This copy balances, but another is different. Leave the trays sealed."
  :signed(_)         | _                                  => "This shift didn't balance. Leave the trays sealed."
  _                  | _                                  => "The trays stay at the bench until the supervisor has signed."
}

pub view Verdict(shift: Shift, has_other_copy: Bool, differences: [Text], children: view()) {
  live may_hand_in = shift.stage.has_passed() and not has_other_copy

  <section
    class="verdict"
    class.balanced={@may_hand_in}
    class.unsigned={shift.stage == :unsigned}
    tabindex="-1"
    autofocus
  >
    <Icon class="emblem" name={if @may_hand_in { icons.badge_check } else { icons.shield_alert }}/>
    <div>
      <h2>{headline(shift.stage, has_other_copy)}</h2>
      // Such a shift's figures may well balance.
      if shift.stage is :signed(_) and not shift.doubted_seals.is_empty() {
        <p>"This shift couldn't be cleared. Leave the trays as they are."</p>
      } else {
        <p>{advice(shift.stage, has_other_copy)}</p>
      }
      <Sentences sentences={differences}/>
      for slip in findings.slip_changes(shift.shown_changes() else []) {
        <p class="alert warning slip">{slip}</p>
      }
      if shift.stage is :signed(signature) {
        <p class="signed">
          "Signed by {shift.supervisors_name()}, {locale.date_time(signature.at)}."
        </p>
        if not signature.note.is_blank() { <p class="note">"Note: {signature.note}"</p> }
      }
      children()
    </div>
  </section>
}

pub view SortersVerdict(shift: Shift, hand_over: HandOver) {
  live taken = by_sorter(shift.shown_readings() else [])
  live comparisons = findings.completed(hand_over.parcels, @taken)
  live overfills = findings.overfills_to_name(hand_over.parcels, @taken, @comparisons)
  live differences = findings.differences(@comparisons, @overfills, shift.scale)

  <section class="card sorters">
    <h2>"The sorter's verdict, at the hand-over"</h2>
    <p>
      match hand_over.cause {
        :referred => "{shift.sorter} was referred to a supervisor."
        :stopped => "{shift.sorter} stopped the weigh-back for a supervisor."
      }
    </p>
    <Sentences sentences={@differences}/>
  </section>
}

view Sentences(sentences: [Text]) {
  if not sentences.is_empty() {
    <ul>
      for at, sentence in sentences key at { <li>{sentence}</li> }
    </ul>
  }
}
