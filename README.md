# Diamond Parcel Weigh-Back

A web page for a sorter of rough diamonds. It leads the end-of-shift recount, compares that with the
day's splits, and narrows any difference down to the trays that are worth opening again. A
supervisor settles what's left. It has no server, and keeps its shifts in the browser. It's written
in Stet, whose pages are experimental.

    stet run --watch    # serves the page
    stet test           # runs the tests, some of which need Chromium
    stet prove          # proves the claims

## Using it

1. **Log.** Start a shift, add each parcel from its slip, and log each split or regrouping. Label
   the trays with the codes that the page gives them.
2. **Weigh back.** For each tray, zero the scale, weigh, count and seal. Enter moves on.
3. **Recheck.** If anything disagrees, the map marks its branch, and you redo just those trays.
4. **Hand in.** The shift balances, or goes to a supervisor. Its record shows every comparison,
   change to the log and reading, and can be printed. The figures that were entered can be
   downloaded as CSV.
5. **Settle.** A shift that's referred or stopped waits for a supervisor. They count the trays in
   doubt blind, see the record, count again or correct the log if need be, and sign.

At any point, **Tray list** gives the trays on the bench, with their seals and each grade's total, to
print for whoever receives them. It's in each screen's heading, and in the shift's row on the first
screen.

To try it without diamonds, pick one of the three drills on the first screen. They lead into the
supervisor's part too.

## The rules

These must always hold:

- A reading that has been saved is never erased, whatever another tab does.
- Every figure that was ever logged in a shift is on its record, either as it stands or in the list
  of changes.
- During the weigh-back no figure shows, old or new. Unless the sorter balances, none shows from the
  first seal until the supervisor's blind count ends.
- A shift is cleared only if every tray has been read and every parcel balances by itself. No note
  or signature overrides that.
- Nothing that a supervisor does erases a reading, a logged figure or the sorter's verdict.
- The tray list has every tray on the bench exactly once, and no emptied tray.
- A total on the tray list is the exact sum of its rows. It's never rounded, and never takes in
  another parcel.
- Opening or printing the tray list changes nothing in the shift.

The other rules follow.

- **Counts match exactly,** whatever the weights say.
- **The allowance is half a step of the scale for each weighing in a comparison.** One tray against
  two, on a 0.01 ct scale, gets ±0.015 ct. Other trays, empty trays, weighings in between and older
  readings add nothing.
- **Opposite errors in separate parcels never cancel.** Each parcel has to agree by itself. Within
  it, a logged tray is compared both with the next weighings of its stones and with the trays that
  they end in. If its stones were mixed with others, they're compared together, as one *branch*.
- **Blank trays are allowed.** Once a logged tray's stones are mixed with unlogged ones from the
  same source, its figures have nothing to match, and a wrong one can balance. So the record names
  each logged tray that's in none of its comparisons as "logged but not checked". That doesn't
  affect the verdict, and the parcel's total is still checked in full.
- **A split can't give more than went into it,** even if some of its trays weren't logged. The
  logged ones are held against the last weighings of their stones, and against the slip. One that
  gives too much is referred.
- **A recheck adds a reading.** The latest is the one that's compared, and all stay on the record.
  Trays are rechecked even when the log doesn't add up, since that shows the supervisor which figure
  is wrong.
- **A recheck is blind.** The weigh-back shows no logged figure, no earlier
  reading, and nothing about a difference but its branch. It compares only when a round is over.
- **No save erases a reading.** If two tabs go on from the same point and record different things,
  both copies are kept. That can follow a failed save, or two saves at one instant. Each copy says,
  on screen and in print, that a supervisor must compare them, and neither says to hand in.
- **Thousands are never marked.** On a three-place scale a comma is a decimal point, whatever
  follows it, so "12,345" is 12.345 ct. On a 0.01 ct scale it's one too, but is refused before
  exactly three digits. A weight with two separators is always refused.
- **A weight with no stones is refused** at the count prompt, and nothing is recorded. An empty tray
  is taken, and so are stones that weigh 0.00 ct. Readings that were saved earlier stay as they are.
- **Changes to the log go on the record,** and in the CSV, oldest first. Each has the tray, the old
  figures, the new ones and the time. That includes the slip's figures, and those that are taken out
  with an undone split or a removed parcel. Filling in a blank tray isn't a change, and nor is
  saving the same count, weight and scale again. The list is hidden during the weigh-back, and
  doesn't affect the verdict. A shift that was saved before the page kept a list opens with an empty
  one.
- **Emptying both fields blanks a tray's figures,** and is listed as a change. The slip's can't be
  blanked.
- **A changed slip is named beside any verdict** on the record, whoever changed it, and even if it
  was changed back.
- **The map follows the work.** On a laptop it shows the tray in hand, or else the first marked
  branch, without scrolling. A parcel's table comes before its map, in the log and on the record.

These are the supervisor's.

- **The hand-over** shows the trays in doubt and their seals, but no figure, difference or download.
  The supervisor picks their scale and gives a name. That can't be blank or the sorter's, ignoring
  case and spaces.
- **The blind count** covers every unread tray, and the trays of the narrowest fully read branches
  that disagree, however often they've been read. Others can be added before it begins. Each gets
  the usual prompts and a new seal, and its allowance comes from the supervisor's scale. The record
  shows when the count is over, or if there's nothing to count.
- **Any count can be broken off,** and keeps what was sealed.
- **Until it's signed,** the record says that it's unsigned. The supervisor can count chosen trays
  again. No figure shows meanwhile, but those readings are marked "not blind". They can also correct
  or blank logged figures, always with a reason, and each goes in the list of changes. The slip's
  can't be blanked, and blank trays, splits and parcels can't be changed.
- **Signing is final, and the page decides its kind.** A shift is "Cleared" when every tray has been
  read and it balances, with the latest readings and the corrected log. Otherwise it's "Closed with
  a difference", which needs a note, and lists the unread trays and what still disagrees. Only a
  cleared shift says to hand in, and not if it has another copy.
- **The record** gives the outcome, name, time and note, and the sorter's verdict and differences as
  they stood at the hand-over. It says who made each reading and change, and why a figure was
  corrected. The CSV has that in By and Note, and a row for the signature.
- **A supervisor's work is as safe as a reading** from reloads and other tabs.
- **A shift that closed before there were hand-overs** opens on its record, and stays final.

These are the tray list's.

- **It gives the sorter, the date and the status,** as the first screen words that. It never says to
  hand in, and a copy's list has the copy's warning. A shift with no parcel has none.
- **Each tray on the bench has a row,** under its parcel and in order of number, with its latest
  seal. Its figures are its latest reading, or else its logged ones, marked "logged".
- **Each grade has a total,** in order of its first tray, and so has the parcel. A grade is a color
  and a size, and sizes that differ only in case or spaces are the same. A total with a logged
  figure in it is marked "logged" too.
- **A figure or seal that it can't give is a dash,** and so is any total that needs it.
- **It keeps a count blind.** During the weigh-back, the hand-over and a supervisor's counts it has
  the trays, grades and seals, but all stones and carats are dashes, and nothing is marked "logged".

The brief and the tickets leave these open, so they were decided here.

- A tray is logged with both its count and its weight, or with neither. Unlogged trays from one
  source are checked together, so a stone that moves between two of those can't be noticed.
- Trays from different parcels can't be regrouped together.
- A recheck covers the narrowest branches that disagree and still have trays to weigh. The sorter
  reads a tray a third time only if its first two readings disagree, and never a fourth. A
  difference that's left goes to a supervisor.
- A split that doesn't add up is logged with a warning, since refusing it would invite a made-up
  figure. The sorter can mend the log until the first tray is sealed.
- A form isn't saved if another tab has changed its parcel since it was opened.
- A tray's size has at most ten characters, to fit the map.
- A seal is used once in a shift, whatever its spaces or case. A real shift can't be discarded once
  any copy of it has a reading, or is handed over or closed. Discarding takes all of its copies.
- Two tabs' logs that differ are kept as two copies too, and so is a stop in one tab while the other
  reads on. A tab that has nothing that the other lacks just catches up. Copies are never merged.
  One that can't be read still counts as another copy.
- A tray is "logged but not checked" even if it was found to hold more than went in, or if its only
  comparisons were cut short by a stop.
- In the CSV a change is one row. It has the old figures, and its Entry says what became of them.
- A shift has one supervisor, whose name and scale are fixed once they begin.
- Breaking off the blind count ends it for good, since the record then shows.
- A tray that the supervisor blanks is a blank tray from then on, so it can't be given figures
  again.
- A parcel that was removed is named beside the verdict too, since removing one and adding it again
  would be a way to change its slip.
- A signature is refused if another tab has changed the shift since its form was opened.
- Breaking off the blind count in one tab while another counts on makes two copies, as a stop does.
- In the CSV, a logged figure is By whoever entered it last.
- An older shift's record has the new layout too: the By columns, the note on a changed slip, and
  the comparisons before the map.
- On the tray list, a grade's total spells its size as that grade's first row does. Each row keeps
  its own spelling, as on the map.
- A total has as many decimal places as the finest of its rows. One that's a dash isn't marked
  "logged".
- The tray list's way back leads to where it was opened from. A tray that was half read, or a
  hand-over's form, is still as it was left.

## What's proved

These are claims in site/src/rules, and hold for every call that returns.

- **A comparison** agrees exactly when its counts are equal and its weights are within half a step
  for each of its weighings. So rounding alone never fails one, and never hides more than a step for
  each weighing. An empty tray changes no comparison (balance.stet).
- **The branches** are exactly the narrowest groups of trays, around each logged tray, that no stone
  can enter or leave without being weighed. Each is compared by the weighings at its edges, with the
  latest readings, and by no others (branch_spec.stet, audit_spec.stet).
- **The verdict.** The first round covers every tray on the bench, and nothing is decided until a
  round is over. The shift then balances exactly when every tray has been read, every branch of
  every parcel agrees, and no split was found to give more than went in. It's referred exactly when
  it doesn't balance and no tray needs a recheck (shift.stet).
- **A split that's found to give too much** really does, in its count, or in its weight by more than
  rounding (overfills.stet). Finding those splits is only tested.
- **The trays called unchecked** are exactly the logged ones that are in none of the comparisons
  given (findings.stet). That those are the record's comparisons is only tested.
- **A recheck** opens the bench trays of the narrowest branches that disagree and still have trays
  to weigh, and no others. It skips just those that have three readings, or two that agree in both
  count and weight (audit_spec.stet).
- **Honest work balances.** If every stone reaches the bench, every count is right and every weight
  is only rounded, the shift balances, however it was sorted. Such a parcel is never rechecked for
  another's sake. If one tray's reading is all that's wrong in a parcel, any difference that shows
  is traced to a branch with that tray in it (honest_work.stet).
- **Readings.** No step of a shift changes or removes one. A reading is added exactly when its tray
  is due in that round, it's that reader's turn and it has a new seal. A supervisor's must be on
  their scale, and the sorter gives no tray more than three (shift.stet). The prompts only go on
  from a zero, and keep the count, weight and scale they're given. They refuse a count just when
  it's unreadable, or is 0 for a tray that had a weight (routine.stet).
- **The blind count.** A shift that's referred or stopped is handed over, and never just closed. Its
  count has exactly the unread trays, the bench trays of the narrowest branches in doubt that are
  fully read, and those that were added. A later count has just the chosen trays, and can't be
  marked blind. Once the figures have come back, no blind count can begin (audit_spec.stet,
  settling.stet, shift.stet).
- **Signing.** A signature says "Cleared" exactly when the shift balances, as above, with the latest
  readings and the corrected log. Any other needs a note, and a signed shift can't change at all
  (settling.stet, shift.stet).
- **The sorter's verdict** keeps the log as it was at the hand-over, and no later step changes that,
  or which readings are the sorter's (shift.stet). The differences that the record draws from them
  are only tested.
- **The log.** A parcel keeps the figures that it's given, and logging, mending or undoing leaves
  its other trays' figures alone (parcel.stet). An entry's figures go to its own trays, and it
  changes no other parcel. Once a tray has been read, the log changes only on an unsigned record.
  Each such change has a reason, and none fills a blank tray or alters a split or a parcel. A closed
  shift can't change at all (shift.stet, settling.stet).
- **Changes.** No step of a shift drops a logged figure without listing it, or alters an earlier
  entry in the list. Each change that's listed gives its tray's true figures before and after, and
  those differ. The slip's figures are never blanked (shift.stet, changes.stet). There's a sentence
  about slips exactly when the list has a change to one (findings.stet).
- **Copies.** Every reading in any of a shift's saves is in one of the copies that are picked from
  them. So is every hand-over, supervisor's name, correction and signature. A save is picked for
  removal only if one that isn't has all of those (copies.stet). The same for the sorter's logged
  figures is only tested, and so is that a lone tab makes just one copy.
- **The tray list.** A parcel's rows are exactly its trays on the bench, once each and in order of
  number. Each has its tray's grade, and its latest reading or else its logged figures, marked as
  such. A total is the exact sum of its rows, and is marked just when one of them is. It has no
  figures just when one of them has none. Every row is in exactly one grade's total, which is
  spelled as its first row is. No row or total has a figure during the weigh-back, the hand-over or
  a supervisor's count (tray_list.stet). The order of the grades, and how a total is written, are
  only tested.
- **A shift names only trays that it has** as due, suspected or read (shift.stet).
- **Hidden figures.** A shift's log, changes, readings and hand-over are private. The four functions
  from which views get their figures give none during the weigh-back, the hand-over or a
  supervisor's count. After the first seal they give them again only when the sorter balances, or
  the blind count is over or has nothing to count (shift.stet, settling.stet).

The proofs stop at the rules. They don't cover what a view passes in or draws, or the storage.

## What's checked as the page runs

A saved shift is reported as unreadable if it has the wrong shape, or names a tray or a parcel that
it doesn't have. So is one with a tray that has a fourth reading by the sorter, is filled from a
later one, or is due or read though it was emptied, and one with a supervisor's work but no
supervisor. Its list of changes may name trays that have since been taken out. Not every edit by
hand is noticed. A shift's verdict, its kind of signature and its due trays aren't worked out again,
though its record's comparisons are.

## What's only tested

- That each form passes on the right parcel, tray and scale (log.tests, scales.tests), and how typed
  text becomes a count, a weight or a seal.
- The size of each scale's step, and which trays count as emptied. The claims take both from the
  code.
- Which names count as blank, or as the sorter's. The claim takes that from the code.
- Which sizes count as the same on the tray list, and which seal is a tray's latest. The claims take
  both from the code.
- That opening or printing the tray list saves nothing (views/tray_list.tests).
- That a correction keeps its figure's scale unless another is picked (corrections.tests).
- That a recheck, a hand-over and a blind count look blind, and so do their tray lists. blind.tests
  takes two shifts with different figures through them, and compares their text, fields, hints such
  as placeholders, and numbers of elements. It doesn't compare colors or sizes.
- All else that the page shows: the map, the log's warnings, the record, the tray list and the CSV.
  That includes when it says to hand in, and what's in view on a laptop (in_view.tests).
- That an undo takes out one whole split.
- Saving, reloading, discarding, and using two tabs (two_tabs.tests). views/copies.tests has two
  tabs make random moves while storage fills and recovers. rules/copies.tests has tabs work from
  stale saves, which is what two saves at one instant come to. A supervisor's steps are among those.

Beside the proofs, real_stones.tests sorts stones of known weight at random, and loses, swaps or
moves one, or logs a tray with more than there was.

Tests check that each copy's warning and the signature print, and that the changes, the readings and
the tray list fit across a sheet. The rest of the printed layout, and the phone layout, were only
looked at.

## Limits

The page guards against mistakes, and isn't tamper-proof. A sorter sees the log while sorting, and
anyone can read or edit the browser's storage. Clearing that storage erases the records, so print or
download those that matter.

- A supervisor has no password. Anyone who types a name that isn't the sorter's can take a shift
  over, and anyone at that browser can carry on in that name until it's signed.
- Work whose save failed is only in its tab until that tab's next good save. Until then no other tab
  knows of it, so one may say to hand in, and closing or reloading the tab loses it.
- Each copy hides its figures during its own weigh-back, hand-over and counts. A copy that shows its
  record, or is still being logged, shows them even while another is being counted. The CSV doesn't
  mention other copies.
- A tray list that's printed while sorting has the logged figures, and the page can't hide that
  sheet during the weigh-back.
- The tray list gives a status, but no difference and no note of a changed slip. Those are on the
  record.
- A map that has been zoomed in by hand isn't panned to the tray in hand.
- Discarding a shift that has no readings takes its list of changes with it.
- Reload any tab that was opened before this version of the page. It can't open a shift that's been
  handed over, and one that it refers or stops shows its figures and is final. One from the page's
  first version also lists no changes, and doesn't warn of copies. A reading that it saves is kept,
  unless another such tab overwrites it, or the shift was being discarded.

## Stet's parts

The page uses the starter's look, extra/data_table, extra/zoomable, icons, and the dialog, toasts
and combobox widgets. It leaves out extra/tree_view, because a regrouped tray has several parents,
so the map is drawn here. It leaves out tabs, so that all of a shift's parcels show and print
together. The tray list doesn't use data_table's groups, since its rows go by number and not by
grade.
