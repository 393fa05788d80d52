// The top of the record, which says how the shift stands.
import icons { Icon }
import locale
import ../rules/findings { Findings, SortersFindings, Verdict }
import ../rules/shift { Settlement, Shift }
import ./older_saves

table headline(verdict: Verdict, has_other_copy: Bool) -> Str {
  :balanced                               | false => "Every stone is accounted for"
  :balanced                               | true  => "Call a supervisor"
  :unsigned                               | _     => "Unsigned"
  :cleared                                | _     => Settlement.cleared.label
  :with_difference or :with_seal_in_doubt | _     => Settlement.with_difference.label
  :before_hand_overs(cause)               | _     => older_saves.headline(cause)
}

table advice(verdict: Verdict, has_other_copy: Bool) -> Str {
  :balanced                 | false => "The counts match, and the weights are within the scale's rounding. Hand in your sealed trays."
  :balanced                 | true  => "This copy agrees with its log, but another is different. Leave the trays sealed, and stay at the bench."
  :unsigned                 | _     => "The trays stay at the bench until the supervisor has signed."
  :cleared                  | false => "Every tray has been read, and every parcel balances. Hand in the sealed trays."
  :cleared                  | true  => "This copy balances, but another is different. Leave the trays sealed."
  :with_difference          | _     => "This shift didn't balance. Leave the trays sealed."
  :with_seal_in_doubt       | _     => "This shift couldn't be cleared. Leave the trays as they are."
  :before_hand_overs(cause) | _     => older_saves.advice(cause)
}

pub view VerdictCard(shift: Shift, found: Findings, has_other_copy: Bool, children: view()) {
  live may_hand_in = shift.stage.has_passed() and not has_other_copy

  <section
    class="verdict"
    class.balanced={@may_hand_in}
    class.unsigned={found.verdict == :unsigned}
    tabindex="-1"
    autofocus
  >
    <Icon class="emblem" name={if @may_hand_in { icons.badge_check } else { icons.shield_alert }}/>
    <div>
      <h2>{headline(found.verdict, has_other_copy)}</h2>
      <p>{advice(found.verdict, has_other_copy)}</p>
      <Sentences sentences={found.differences}/>
      for slip in found.slip_changes {
        <p class="alert warning slip">{slip}</p>
      }
      if shift.stage is :signed(signature) {
        <p class="signed">
          "Signed by {shift.supervisors_name()}, {locale.date_time(signature.at)}."
        </p>
        if not signature.note.is_blank() { <p class="note">"Note: {signature.note}"</p> }
      }
      children()
    </div>
  </section>
}

pub view SortersVerdict(sorter: Str, found: SortersFindings) {
  <section class="card sorters">
    <h2>"The sorter's verdict, at the hand-over"</h2>
    <p>
      match found.cause {
        :referred => "{sorter} was referred to a supervisor."
        :stopped => "{sorter} stopped the weigh-back for a supervisor."
      }
    </p>
    <Sentences sentences={found.differences}/>
  </section>
}

view Sentences(sentences: [Text]) {
  if not sentences.is_empty() {
    <ul>
      for at, sentence in sentences key at { <li>{sentence}</li> }
    </ul>
  }
}
