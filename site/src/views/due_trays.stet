// The trays that a recheck or a blind count is to open, with their seals.
import ../rules/readings { last_seal }
import ../rules/shift { Shift }

pub view DueTrays(shift: Shift) {
  <ul class="list">
    for tray in shift.due key tray {
      <li>
        <span class="code">{tray.code()}</span>
        <div>
          if last_seal(shift.sealings(), tray) is some(seal) {
            " Seal {seal}"
            if shift.doubted_seals.has(tray) { <strong>" is in doubt"</strong> }
          } else {
            " Not weighed back"
          }
        </div>
      </li>
    }
  </ul>
}
