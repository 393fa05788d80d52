# Diamond Parcel Weigh-Back

A web page for a sorter of rough diamonds. It leads the end-of-shift recount, compares that with the
day's splits, and narrows any difference down to the trays that are worth opening again. It has no
server, and keeps its shifts in the browser. It's written in Stet, whose pages are experimental.

    stet run --watch    # serves the page
    stet test           # runs the tests, two of which need Chromium
    stet prove          # proves the claims

## Using it

1. **Log.** Start a shift, add each parcel from its slip, and log each split or regrouping. Label
   the trays with the codes that the page gives them.
2. **Weigh back.** For each tray, zero the scale, weigh, count and seal. Enter moves on.
3. **Recheck.** If anything disagrees, the map marks its branch, and you redo just those trays.
4. **Hand in.** The shift balances, or goes to a supervisor. Its record shows every comparison and
   reading, and can be printed. The figures that were entered can be downloaded as CSV.

To try it without diamonds, pick one of the three drills on the first screen.

## The rules

- **Counts match exactly,** whatever the weights say.
- **The allowance is half a step of the scale for each weighing in a comparison.** One tray against
  two, on a 0.01 ct scale, gets ±0.015 ct. Other trays, weighings in between and older readings add
  nothing.
- **Opposite errors in separate parcels never cancel.** Each parcel has to agree by itself. So does
  each logged tray, both with the next weighings of its stones and with the trays that they end in.
- **A recheck adds a reading.** The latest is the one that's compared, and all stay on the record.
- **A recheck is blind.** Until the shift closes, the weigh-back shows no logged figure, no earlier
  reading, and nothing about a difference but its branch. It compares only when a round is over.

The brief leaves these open, so they were decided here.

- A tray is logged with both its count and its weight, or with neither. Unlogged trays from one
  source are checked together, so a stone that moves between two of those can't be noticed.
- Trays from different parcels can't be regrouped together.
- A recheck covers the narrowest branches that disagree and still have trays to weigh. A tray is read
  a third time only if its first two readings disagree, and never a fourth. A difference that's left
  goes to a supervisor.
- A split that doesn't add up is logged with a warning, since refusing it would invite a made-up
  figure. The log can be mended until the first tray is sealed.
- A seal is used once in a shift. A real shift can't be discarded once it has a reading or is closed.

## What's proved

These are claims in site/src/rules, and hold for every call that returns.

- A comparison agrees exactly when its counts are equal and its weights are within half a step for
  each of its weighings. So rounding alone never fails one, and never hides more than a step for
  each weighing (balance.stet).
- A shift becomes balanced only if every tray on the bench has been read, each parcel's latest
  readings agree with its own slip, and each logged tray on the bench agrees with its own log
  (shift.stet, audit.stet).
- No step of a shift changes or removes a reading. A reading is added exactly when its tray is due
  in that round and it has a new seal, and no tray gets more than three.
- The log can't change once a tray has been read, and a closed shift can't change at all.
- `Shift.figures`, from which the views get logged figures, gives none during the weigh-back.

## What's only tested

- The branches between one tray and a whole parcel: finding them, which weighings they use, and
  choosing the ones to recheck. So is the fact that an honest shift does balance. Besides worked
  examples, real_stones.tests sorts stones of known weight at random, and loses, swaps or moves one.
- That the log and the readings hold what was typed.
- All that the page shows, including that it shows no figure during a recheck, and the map, the
  record and the CSV.
- Saving, reloading, discarding, and using two tabs.

The printed layout and the phone layout were only looked at.

## Limits

The page guards against mistakes, and isn't tamper-proof. A sorter sees the log while sorting, and
anyone can read or edit the browser's storage. Clearing that storage erases the records, so print or
download those that matter. If two tabs save one shift at the same instant, the later save wins.

## Stet's parts

The page uses the starter's look, extra/data_table, extra/zoomable, icons, and the dialog and toasts
widgets. It leaves out extra/tree_view, because a regrouped tray has several parents, so the map is
drawn here. It leaves out tabs, so that all of a shift's parcels show and print together.
