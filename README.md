# Diamond Parcel Weigh-Back

During a shift, a sorter divides parcels of rough diamonds into trays by size and color. This web
page leads the count at the end of the shift, compares it with the day's splits, and narrows any
difference down to the trays that are worth opening again. A supervisor settles what's left.

The page has no server, and keeps its shifts in the browser. It's written in Stet, whose pages are
experimental. Its rules are in site/src/rules, and its screens are in site/src/views.

    stet run --watch    # serves the page
    stet test --scripts # runs the tests, some of which need Chromium
    stet prove          # proves the claims

To try it without diamonds, pick one of the three drills on the first screen.

## One shift

1. **Start a shift** on a scale that reads to 0.01 ct. A parcel comes with a *slip*, which gives its
   reference, count and weight. Add JWA-1, with 30 stones of 20.00 ct. The page calls it A.
2. **Log each split.** Split A into A1, with 18 stones of 12.23 ct, and A2, with 12 of 7.77 ct. Then
   split A1 into A3 and A4 without entering their figures. Such trays are *blank*.
3. **Begin the weigh-back.** For each tray on the bench, you zero the scale, weigh, count and seal.
   That's one *reading*. Read A2 as 12 stones of 7.78 ct, A3 as 10 of 7.00 ct and A4 as 7 of
   4.81 ct, with the seals S1 to S3.
4. **Recheck.** A2 agrees with its log, because each of its two weighings may have been rounded by
   0.005 ct. That ±0.010 ct is its *allowance*. But A3 and A4 have a stone less than A1 had, so the
   page marks that *branch* of the sorting and asks for those two again, without saying what it
   expects. You find the stone in your scoop. Read A3 as before and A4 as 8 stones of 5.23 ct, with
   the seals S4 and S5.
5. **Hand in.** The shift *balances*, and its *record* says "Every stone is accounted for". It shows
   30 stones of 20.01 ct weighed back, within an allowance of ±0.020 ct, and all five readings. You
   can print it, download it as CSV, and print a *tray list* for whoever receives the trays.

If a difference remains, or the sorter stops, the shift is *handed over*. A supervisor then makes a
*blind count*, in which no figures show, and afterward sees the record and signs it. The shift is
either *cleared*, or closed with a difference.

## Rules that must always hold

- Counts match exactly, whatever the weights say. An allowance comes only from the weighings that
  are compared, and errors in separate parcels never cancel.
- A shift balances or is cleared only if every tray has been read, every parcel agrees by itself, no
  trays hold more than their sources did, and no seal is in doubt. No signature overrides that.
- No recheck, supervisor or other tab erases a saved reading, the sorter's verdict or a supervisor's
  saved work.
- Every figure that was ever logged in a shift is on its record, and can be read on paper.
- No logged figure or earlier reading shows during a weigh-back, hand-over or count. Once a tray is
  sealed, they come back only when the sorter balances or the blind count ends.
- The tray list has every tray on the bench exactly once, and no other. Each total is the exact sum
  of its rows, from one parcel. Opening or printing the list changes nothing.

## The other rules

### The log

- A tray is logged with both its count and its weight, or is blank. Its size has at most ten
  characters. Trays from different parcels can't be regrouped together.
- Thousands are typed without a mark. A comma in a weight is a decimal point, but a 0.01 ct scale
  refuses one before exactly three digits.
- A split that doesn't add up is logged with a warning, since refusing it would invite a made-up
  figure. The sorter can mend the log until the first tray is sealed.
- Emptying both fields blanks a tray, but never the slip.
- Figures that are replaced, blanked or taken out are listed as changes, which don't affect the
  verdict. Filling a blank tray or saving the same figures isn't a change.

### Comparisons

- Each weighing in a comparison allows half of the smallest step that its own scale shows. An empty
  tray allows nothing, and only a tray's latest reading is compared.
- A logged tray is compared both with the next weighings of its stones and with the trays that they
  end in. Stones that were mixed are compared together, as one branch.
- No set of trays can hold more than the last weighings of their stones, beyond the allowance. A
  split's logged trays are held against the slip too. A tray that's both in a set and a source for
  it brings its allowance to both sides, unless the excess shows in one split without it.
- An excess in the log is warned of and needs a supervisor, and its trays aren't held against the
  readings too. An excess in the readings makes their narrowest branch disagree once it's fully
  read, even if its totals match.

### Readings and rechecks

- Each reading needs a seal that's new in the shift, ignoring spaces and the case of A to Z. A
  weight with no stones is refused, but an empty tray is taken, and so are stones of 0.00 ct.
- Nothing is compared until a round is over. A recheck then covers the narrowest branches that
  disagree and still have trays on the bench, even if the log itself doesn't add up.
- The sorter reads a tray a third time only if its first two readings disagree, and never a fourth.
- On a laptop, the map keeps the tray in hand in view, or else the first marked branch.
- Stopping or breaking off a count keeps what was sealed. If the next tray has a seal, that's *in
  doubt* until the tray is read again. The hand-over, the prompts and the record say so meanwhile.

### The supervisor

- A shift has one supervisor, whose name can't be blank or the sorter's, ignoring case and spaces.
  Their scale can't be coarser than the sorter's. Both are fixed once they begin.
- The blind count covers unread trays, seals in doubt, the narrowest fully read branches that
  disagree, and any trays that the supervisor adds at the hand-over, which lists the others with
  their seals. Breaking it off ends it for good.
- Until they sign, the supervisor can count trays again, and those readings are marked "not blind".
  They can correct or blank logged figures, with a reason. A correction keeps its figure's scale
  unless another is picked. They can't fill a blank tray, or alter a split or a parcel.
- Signing is final, and the page decides its kind. A shift that can't be cleared needs a note.

### The record

- It gives the verdict. After a hand-over, it also gives the sorter's verdict as it stood then, and
  the signature or else the word "Unsigned". It lists every comparison, change and reading, and who
  made each change and reading. Only a balanced or cleared shift says to hand in.
- Its differences are the unread trays, the seals in doubt, the narrowest branches that disagree,
  and any excess that those don't already show. Where sets of the same trays hold too much, another
  may be named once the first is put right.
- A slip that was changed, or removed with its parcel, is named beside the verdict, even if it was
  changed back.
- A logged tray that's in none of the record's comparisons is named as "logged but not checked",
  which doesn't affect the verdict.
- A parcel's table comes before its map, as it does in the log. On paper, a table of the trays
  replaces the map. On A4 and Letter nothing overlaps, and no type is under 7 points.
- The CSV has a row for each logged figure, change, reading and signature. A change's row has the
  old figures, and a logged figure is by whoever entered it last.

### The tray list

- Any shift with a parcel has one, at every stage. It gives the sorter, the date and the status, and
  never says to hand in. Going back from it loses nothing that was typed.
- Its rows go by parcel and number. Each has the tray's latest seal, and its latest reading or else
  its logged figures. Those are marked "logged", and so is a total that includes them.
- Each parcel has a total, and so does each color and size, in the order and spelling of its first
  tray. Sizes that differ only in case or spaces are the same. A total has as many decimal places as
  its finest row.
- A figure that's missing or hidden is a dash, as are any total that needs it and a seal in doubt.

### Tabs and saves

- If two tabs go on from the same point, and each has work that the other lacks, both *copies* are
  kept and are never merged. Stopping, breaking off the blind count and putting a seal in doubt all
  count as work. Each copy says, on screen and on paper, that a supervisor must compare them, and
  none says to hand in. A copy that can't be read counts too.
- A form is refused if another tab has changed its parcel since it opened. A signature is refused
  after any change to the shift.
- Discarding a shift takes all of its copies. A real shift can't be discarded once any copy has a
  reading or has been handed over.
- A save is reported as unreadable if it has the wrong shape or breaks a basic rule, as when it
  names a tray that it lacks, or has a fourth reading by the sorter. Its verdict and due trays
  aren't worked out again, but its record's comparisons are.

### Older saves

- A shift that balanced or was cleared keeps its verdict and comparisons. If its trays hold too
  much, a note below the verdict says so. Any other record lists that among its differences.
- One that was referred or stopped before there were hand-overs opens on its record, is final, and
  doesn't list its unread trays as differences.
- Any save keeps its readings, its trays to count and its supervisor's scale, even if today's rules
  wouldn't give those. One from before changes were listed has an empty list.
- Reload any tab that was open before the page was updated, since it goes by its old rules. An old
  tab drops a seal's doubt when it saves. One from before hand-overs can't open a shift that's been
  handed over, and a shift that it refers or stops is final. The oldest also list no changes and
  don't warn of copies. Their readings are kept, unless another such tab overwrites them or the
  shift was being discarded.

## What's proved

The claims are about the functions in site/src/rules. They don't cover the forms, the screens or the
browser's storage, and they don't rule out a crash.

- **Comparisons.** One agrees exactly when its counts are equal and its weights are within the
  allowance. The branches are exactly the narrowest that no stone can enter or leave unweighed.
- **The verdict.** A shift balances exactly when every tray has been read, every branch agrees and
  no excess is found. A signature clears it exactly when that holds and no seal is in doubt. After
  either a balance or a signature, nothing changes.
- **Excess.** Any that's found is real. No shift balances or is cleared while a set of its trays
  holds more than their stones' last weighings. That rests on a check of the search's answer, which
  is made on every call, and panics if it fails.
- **Honest work balances,** however it was sorted, and is never rechecked for another parcel's sake.
  If one reading is all that's wrong in a parcel, and a difference shows, that tray is suspected.
- **Counts.** The first round, each recheck and the blind count cover exactly the trays that the
  rules above give. A shift is handed over when it's stopped, or doesn't balance and has no recheck
  left. The prompts need a zero, and pass on their answers unchanged. A reading is taken exactly
  when it's due and has a new seal, and a supervisor's is on their scale, which is never coarser.
- **Nothing is lost.** No step alters a reading or the sorter's verdict, or drops a logged figure
  without listing it truly. Once a tray is read, only a supervisor's correction changes the log.
  Every reading and all of a supervisor's work in any save is in one of its copies.
- **Seals** are in doubt exactly as the rules above say.
- **Hidden figures.** A shift gives the screens none during a weigh-back, hand-over or count.
- **The tray list** has exactly the trays on the bench, with the right figures and exact totals.

## What's only tested

The claims take some things from the code on trust, so a mistake there would leave them all true.
Those are each scale's step, which trays count as emptied, which seal is a tray's latest, how typed
text is read, and which names and sizes count as the same.

These are only tested too:

- The search for an excess passes its own check, and the check against the slip misses nothing. A
  slow model that tries every set of trays checks which are warned of and rechecked.
- The record finds the right differences and amounts. It, the map, the tray list and the CSV show
  the right things in the right order.
- Each form passes on the right tray and scale, a good entry is accepted, an undo takes out one
  whole split, and Back goes back one prompt.
- A count looks blind. Two shifts with different figures are compared screen by screen, though not
  for their colors or sizes.
- Saving, reloading and discarding work, even as two tabs make random moves and storage fills. A
  lone tab makes one copy, and the sorter's logged figures outlast another tab's saves.
- Records print legibly. The scripts in test/ print them in Chromium and read the sheets back. No
  other browser's printing was tried, and the phone layout was only looked at.

## Limits

The page guards against mistakes, and isn't tamper-proof. Anyone can read or edit the browser's
storage, and clearing it erases the records, so print or download those that matter.

- A supervisor has no password, so anyone who types another name can settle a shift.
- The page can't tell which scale is really used. A supervisor's correction can give a logged figure
  a coarser scale, and so a wider allowance.
- A stone that moves between two blank trays from one source can't be noticed, and a figure that's
  "logged but not checked" can be wrong in a shift that balances.
- A seal can be used twice if it differs by an invisible character, or by the case of a letter
  outside ASCII. An invisible character alone passes as a seal.
- A reference can be used twice, and a new shift can reuse a seal. Nothing warns of either.
- Only the next tray's seal is put in doubt, so a supervisor has to add any other broken one to the
  count. Text in "Other trays to count" that isn't a tray's code is dropped.
- Work whose save failed is only in its tab until that tab's next good save. Meanwhile a reload
  loses it, and another tab may say to hand in. A signature or last reading whose save failed isn't
  saved when storage recovers.
- A sorter sees the log while sorting, and can print its figures on a tray list. Another copy of the
  shift can show them during a count.
- The CSV doesn't mention a seal in doubt or another copy. The tray list doesn't mention a
  difference or a changed slip.
- Discarding a shift takes its list of changes with it.
- The log's warning can be above the top of the screen, and a map that's zoomed in by hand doesn't
  follow the tray in hand.
- The record marks thousands in some counts, as in "4,800 stones".
- The page opens only at `/`.
- Not every edit to a save is noticed. A real shift that's edited by hand into a practice one can
  crash the page.

## Stet's parts

The page uses the starter's look, extra/data_table, extra/zoomable, icons, and the dialog, toasts
and combobox widgets. It leaves out extra/tree_view because a regrouped tray has several parents,
and tabs because all of a shift's parcels should show and print together. The tray list doesn't use
data_table's groups, since its rows go by number.
