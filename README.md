# Diamond Parcel Weigh-Back

A web page for a sorter of rough diamonds. It leads the end-of-shift recount, compares that with the
day's splits, and narrows any difference down to the trays that are worth opening again. A
supervisor settles what's left. It has no server, and keeps its shifts in the browser. It's written
in Stet, whose pages are experimental.

    stet run --watch    # serves the page
    stet test --scripts # runs the tests, some of which need Chromium
    stet prove          # proves the claims

## Using it

1. **Log.** Start a shift, add each parcel from its slip, and log each split or regrouping. Label
   the trays with the codes that the page gives them.
2. **Weigh back.** For each tray, zero the scale, weigh, count and seal. Enter moves on.
3. **Recheck.** If anything disagrees, the map marks its branch, and you redo just those trays.
4. **Hand in.** The shift balances, or goes to a supervisor. Its record shows every comparison,
   change to the log and reading, and can be printed. The figures that were entered can be
   downloaded as CSV.
5. **Settle.** A shift that's referred or stopped waits for a supervisor. They count the trays in
   doubt blind, see the record, count again or correct the log if need be, and sign.

At any point, **Tray list** gives the trays on the bench, with their seals and each grade's total, to
print for whoever receives them. It's in each screen's heading, and in the shift's row on the first
screen.

To try it without diamonds, pick one of the three drills on the first screen. They lead into the
supervisor's part too.

## The rules

These must always hold:

- A reading that has been saved is never erased, whatever another tab does.
- Every figure that was ever logged in a shift is on its record, either as it stands or in the list
  of changes, and can be read on the printed record.
- During the weigh-back no figure shows, old or new. Unless the sorter balances, none shows from the
  first seal until the supervisor's blind count ends.
- A shift is cleared only if every tray has been read, every parcel balances by itself and no seal
  is in doubt. No note or signature overrides that.
- No shift balances or is cleared while trays hold more than their sources did.
- Nothing that a supervisor does erases a reading, a logged figure or the sorter's verdict.
- The tray list has every tray on the bench exactly once, and no emptied tray.
- A total on the tray list is the exact sum of its rows. It's never rounded, and never takes in
  another parcel.
- Opening or printing the tray list changes nothing in the shift.

The other rules follow.

- **Counts match exactly,** whatever the weights say.
- **The allowance is half a step of the scale for each weighing in a comparison.** One tray against
  two, on a 0.01 ct scale, gets ±0.015 ct. Other trays, empty trays, weighings in between and older
  readings add nothing.
- **Opposite errors in separate parcels never cancel.** Each parcel has to agree by itself. Within
  it, a logged tray is compared both with the next weighings of its stones and with the trays that
  they end in. If its stones were mixed with others, they're compared together, as one *branch*.
- **Blank trays are allowed.** Once a logged tray's stones are mixed with unlogged ones from the
  same source, its figures have nothing to match, and a wrong one can balance. So the record names
  each logged tray that's in none of its comparisons as "logged but not checked". That doesn't
  affect the verdict, and the parcel's total is still checked in full.
- **No set of logged or read trays can hold more than the last weighings of their stones,** followed
  back through any number of blank trays. That goes for counts exactly, and for weights beyond the
  allowance of those weighings. A split's logged trays are held against the slip too.
- **If the log alone gives too much,** it's warned of and referred.
- **If it takes readings to show it,** their narrowest branch disagrees once it's fully read, though
  its totals match. It's rechecked and counted blind like any other. The record names the trays and
  the excess, unless that branch's totals are over by as much.
- **A recheck adds a reading.** The latest is the one that's compared, and all stay on the record.
  Trays are rechecked even when the log doesn't add up, since that shows the supervisor which figure
  is wrong.
- **A recheck is blind.** The weigh-back shows no logged figure, no earlier
  reading, and nothing about a difference but its branch. It compares only when a round is over.
- **No save erases a reading.** If two tabs go on from the same point and record different things,
  both copies are kept. That can follow a failed save, or two saves at one instant. Each copy says,
  on screen and in print, that a supervisor must compare them, and neither says to hand in.
- **Thousands are never marked.** On a three-place scale a comma is a decimal point, whatever
  follows it, so "12,345" is 12.345 ct. On a 0.01 ct scale it's one too, but is refused before
  exactly three digits. A weight with two separators is always refused.
- **A weight with no stones is refused** at the count prompt, and nothing is recorded. An empty tray
  is taken, and so are stones that weigh 0.00 ct. Readings that were saved earlier stay as they are.
- **Changes to the log go on the record,** and in the CSV, oldest first. Each has the tray, the old
  figures, the new ones and the time. That includes the slip's figures, and those that are taken out
  with an undone split or a removed parcel. Filling in a blank tray isn't a change, and nor is
  saving the same count, weight and scale again. The list is hidden during the weigh-back, and
  doesn't affect the verdict. A shift that was saved before the page kept a list opens with an empty
  one.
- **Emptying both fields blanks a tray's figures,** and is listed as a change. The slip's can't be
  blanked.
- **A changed slip is named beside any verdict** on the record, whoever changed it, and even if it
  was changed back.
- **The map follows the work.** On a laptop it shows the tray in hand, or else the first marked
  branch, without scrolling. A parcel's table comes before its map, in the log and on the record.
- **On paper a table takes the map's place,** with every tray's code, grade, sources and logged
  figures. On A4 and Letter nothing overlaps, and no type is under 7 points, whatever the zoom.

These are the supervisor's.

- **The hand-over** shows the trays in doubt and their seals, but no figure, difference or download.
  The supervisor picks their scale and gives a name. That can't be blank or the sorter's, ignoring
  case and spaces.
- **A supervisor's scale can't be coarser than the sorter's,** even after a stop, since its wider
  allowance could clear a loss that has been measured. The hand-over says so.
- **The blind count** covers every unread tray, any whose seal is in doubt, and the trays of the
  narrowest fully read branches that disagree, however often they've been read. Others can be added
  before it begins. Each gets the usual prompts and a new seal, and its allowance comes from the
  supervisor's scale. The record shows when the count is over, or if there's nothing to count.
- **Any count can be broken off,** and keeps what was sealed.
- **A stop or a break-off puts the next tray's seal in doubt,** if it has one, until that tray is
  read again. That holds whatever was typed, even at a recheck's notice. Its readings stand. The
  hand-over and the record name it, no prompt expects it to be whole, and it's a dash on the tray
  list.
- **Until it's signed,** the record says that it's unsigned. The supervisor can count chosen trays
  again. No figure shows meanwhile, but those readings are marked "not blind". They can also correct
  or blank logged figures, always with a reason, and each goes in the list of changes. The slip's
  can't be blanked, and blank trays, splits and parcels can't be changed.
- **Signing is final, and the page decides its kind.** A shift is "Cleared" when every tray has been
  read, no seal is in doubt and it balances, with the latest readings and the corrected log.
  Otherwise it's "Closed with a difference", which needs a note, and lists the unread trays, the
  seals in doubt and what still disagrees. Only a cleared shift says to hand in, and not if it has
  another copy.
- **The record** gives the outcome, name, time and note, and the sorter's verdict and differences as
  they stood at the hand-over. It says who made each reading and change, and why a figure was
  corrected. The CSV has that in By and Note, and a row for the signature.
- **A supervisor's work is as safe as a reading** from reloads and other tabs.
- **A shift that closed before there were hand-overs** opens on its record, and stays final.

These are the tray list's.

- **It gives the sorter, the date and the status,** as the first screen words that. It never says to
  hand in, and a copy's list has the copy's warning. A shift with no parcel has none.
- **Each tray on the bench has a row,** under its parcel and in order of number, with its latest
  seal. Its figures are its latest reading, or else its logged ones, marked "logged".
- **Each grade has a total,** in order of its first tray, and so has the parcel. A grade is a color
  and a size, and sizes that differ only in case or spaces are the same. A total with a logged
  figure in it is marked "logged" too.
- **A figure or seal that it can't give is a dash,** and so is any total that needs it.
- **It keeps a count blind.** During the weigh-back, the hand-over and a supervisor's counts it has
  the trays, grades and seals, but all stones and carats are dashes, and nothing is marked "logged".

The brief and the tickets leave these open, so they were decided here.

- A tray is logged with both its count and its weight, or with neither. Unlogged trays from one
  source are checked together, so a stone that moves between two of those can't be noticed.
- Trays from different parcels can't be regrouped together.
- A recheck covers the narrowest branches that disagree and still have trays to weigh. The sorter
  reads a tray a third time only if its first two readings disagree, and never a fourth. A
  difference that's left goes to a supervisor.
- A split that doesn't add up is logged with a warning, since refusing it would invite a made-up
  figure. The sorter can mend the log until the first tray is sealed.
- A form isn't saved if another tab has changed its parcel since it was opened.
- Where several sets of the same trays hold too much, only some are named, so another may show once
  those are put right. A tray that's named for its logged figures isn't held against the readings
  too, since they can't mend it.
- A logged tray can be in a set, and also be a last weighing for another tray in it. It then brings
  its allowance to both sides, unless the excess shows in one split's trays without it.
- A tray's size has at most ten characters, to fit the map.
- A seal is used once in a shift, whatever its spaces or case. A real shift can't be discarded once
  any copy of it has a reading, or is handed over or closed. Discarding takes all of its copies.
- Two tabs' logs that differ are kept as two copies too, and so is a stop in one tab while the other
  reads on. A tab that has nothing that the other lacks just catches up. Copies are never merged.
  One that can't be read still counts as another copy.
- A tray is "logged but not checked" even if it was found to hold more than went in, or if its only
  comparisons were cut short by a stop.
- In the CSV a change is one row. It has the old figures, and its Entry says what became of them.
- A shift has one supervisor, whose name and scale are fixed once they begin.
- Breaking off the blind count ends it for good, since the record then shows.
- A tray that the supervisor blanks is a blank tray from then on, so it can't be given figures
  again.
- A parcel that was removed is named beside the verdict too, since removing one and adding it again
  would be a way to change its slip.
- A signature is refused if another tab has changed the shift since its form was opened.
- Breaking off the blind count in one tab while another counts on makes two copies, as a stop does.
- A seal that one tab put in doubt makes a second copy if another tab corrects or signs without
  knowing of it, unless that tab has read the tray again.
- Once a tray has been read again, the record no longer mentions its old seal's doubt. The CSV never
  does, and both still give that seal with its reading.
- In the CSV, a logged figure is By whoever entered it last.
- An older shift's record has the new layout too: the By columns, the note on a changed slip, and
  the comparisons before the map.
- A shift that balanced or was cleared under older rules keeps its verdict, and its comparisons. If
  its trays hold too much, a note below the verdict says so. Any other older record lists that among
  its differences.
- On the tray list, a grade's total spells its size as that grade's first row does. Each row keeps
  its own spelling, as on the map.
- A total has as many decimal places as the finest of its rows. One that's a dash isn't marked
  "logged".
- The tray list's way back leads to where it was opened from. A tray that was half read, or a
  hand-over's form, is still as it was left.

## What's proved

These are claims about the rules, in site/src/rules. They don't cover what a form passes to a rule,
what a screen or a printout shows, or the browser's storage, and they don't rule out a crash. They
also take a few things from the code on trust, which are listed first under "What's only tested".

- **A comparison** agrees exactly when its counts are equal and its weights are within half a step
  for each of its weighings. So rounding alone never fails one, and never hides more than a step for
  each weighing. An empty tray changes no comparison (balance.stet).
- **The branches** are exactly the narrowest groups of trays, around each logged tray, that no stone
  can enter or leave without being weighed. Whether one agrees depends only on the weighings at its
  edges, with each tray's latest reading (branch_spec.stet, audit_spec.stet). The totals and
  differences that the record gives for it are only tested.
- **The verdict.** The first round covers every tray on the bench, and nothing is decided until a
  round is over. The shift then balances exactly when every tray has been read, every branch of
  every parcel agrees, and no trays were found to hold more than went in. So in a balanced shift,
  each parcel's trays add up to its own slip, to within rounding. A shift is referred exactly when
  it doesn't balance and no tray needs a recheck (shift.stet).
- **Trays that are found to hold too much** really do, in their count, or in their weight by more
  than rounding (overfills.stet).
- **No shift balances or is cleared while any set of its trays holds more** than the last weighings
  of their stones (overfill_spec.stet, shift.stet). That rests on a check of the search's answer,
  which is made on every call, and panics if it fails (supply.stet). It's only tested that the
  search passes that check, that the check against the slip misses nothing, and which sets are
  warned of, rechecked and named.
- **"Logged but not checked"** names exactly the logged trays that are in none of a list of
  comparisons (findings.stet). That the list is the one on the record is only tested.
- **A recheck** opens the bench trays of the narrowest branches that disagree and still have trays
  to weigh, and no others. A branch also disagrees if it has the readings of a set that was found to
  hold too much. It skips just those that have three readings, or two that agree in both
  count and weight (audit_spec.stet).
- **Honest work balances.** If every stone reaches the bench, every count is right and every weight
  is only rounded, the shift balances, however it was sorted. Such a parcel is never rechecked for
  another's sake. If one tray's reading is all that's wrong in a parcel, and a difference shows,
  that tray is among those in doubt (honest_work.stet).
- **Readings.** No step of a shift changes or removes one. A reading is accepted exactly when its
  tray is due in that round, it's that reader's turn and it has a new seal. A supervisor's must also
  be on their scale. The sorter reads no tray more than three times (shift.stet).
- **The prompts** go on only once the scale shows zero, and each passes on the weight, count and
  scale unchanged. A count is refused just when it can't be read as a number of stones, or is 0 for
  a tray that had a weight (routine.stet). Going back a prompt isn't covered.
- **The blind count.** A shift that's referred or stopped is handed over, and never just closed. The
  trays to count are exactly the unread ones, one whose seal is in doubt, those on the bench in the
  narrowest fully read branches that disagree, and any that the supervisor added. Once the record
  has shown, no count can be marked blind, and each covers just the chosen trays (audit_spec.stet,
  settling.stet, shift.stet).
- **Seals in doubt.** Any step that ends a count without a reading puts the next tray's seal in
  doubt, if it has one, and nothing else does. Only a new reading of that tray ends the doubt.
  Meanwhile the shift isn't balanced or cleared, and the tray list gives that tray no seal
  (shift.stet, tray_list.stet). That the next tray is the one on the screen is only tested.
- **The supervisor's scale.** A supervisor can begin on the sorter's scale or a finer one, and never
  on a coarser. All of their readings are on that scale (settling.stet, shift.stet).
- **Signing.** A signature says "Cleared" exactly when the shift balances, as above, with the latest
  readings and the corrected log, and no seal is in doubt. Any other needs a note. A signed shift
  can't change at all, and nor can one that the sorter balanced (settling.stet, shift.stet).
- **The sorter's verdict** is kept with the log as it was at the hand-over. No later step changes
  those, or the sorter's readings (shift.stet). The differences that the record lists from them are
  only tested.
- **The log.** An entry's figures go to the trays that they're for, and no other parcel changes
  (shift.stet). Logging, mending or undoing leaves the parcel's other figures alone (parcel.stet).
  That a good entry is accepted, and that a split keeps the sources and grades that were picked, are
  only tested.
- **Corrections.** Once a tray has been read, only a supervisor can change the log, between seeing
  the record and signing it. Each change has a reason, and none fills a blank tray or alters a split
  or a parcel (shift.stet, settling.stet).
- **Changes.** No step of a shift drops a logged figure without listing it, or alters an earlier
  entry in the list. Each listed change gives its tray's true figures before and after, and those
  differ. The slip's figures are never blanked (shift.stet, changes.stet). There's a note about
  slips exactly when the list has a change to one (findings.stet). Which slip it names is only
  tested.
- **Copies.** Every reading in any of a shift's saves is in one of its copies. So is every
  hand-over, supervisor's name, correction and signature, and every seal in doubt, unless that copy
  has read its tray again. An old save is tidied away only if one that stays has all of those
  (copies.stet). It's only tested that the sorter's logged figures are kept too, that a lone tab
  makes just one copy, and that Discard spares a real shift with readings.
- **The tray list.** A parcel's rows are exactly its trays on the bench, once each and in order of
  number. Each has its tray's grade, and its latest reading or else its logged figures, marked
  "logged". Every row is in the parcel's total, and in exactly one grade's, which is spelled as its
  first row is. A total is the exact sum of its rows. It's a dash just when one of them is, and
  otherwise is marked "logged" just when one of them is (tray_list.stet). The order of the grades,
  and how a total is written out, are only tested.
- **A shift names only trays that it has** as due, in doubt or read (shift.stet).
- **Hidden figures.** During the weigh-back, the hand-over and a supervisor's counts, a shift gives
  the screens no figure from its log, its changes or its readings, and its tray list has none. After
  the first seal they come back only when the sorter balances, or a supervisor has taken over and
  their count has ended (shift.stet, settling.stet, tray_list.stet). Breaking off ends a count, even
  before its first tray. Each copy of a shift hides only its own figures.

## What's checked as the page runs

A saved shift is reported as unreadable if it has the wrong shape, or names a tray or a parcel that
it doesn't have. So is one with a tray that has a fourth reading by the sorter, is filled from a
later one, or is due or read though it was emptied, and one with a supervisor's work but no
supervisor. So is one that doubts the seal of an unread tray, or is cleared with a seal in doubt.
Its list of changes may name trays that have since been taken out. Not every edit by
hand is noticed. A shift's verdict, its kind of signature and its due trays aren't worked out again,
though its record's comparisons are.

## What's only tested

The claims take these from the code, so a mistake in one would leave them all true:

- The size of each scale's step, and which trays count as emptied.
- How typed text becomes a count, a weight or a seal. So the claims don't say which spellings are
  the same seal (bug 3 in REVIEWS.md).
- Which names count as blank, or as the sorter's.
- On the tray list, which colors and sizes count as one grade, and which seal is a tray's latest.

These are only tested too:

- That each form passes on the right parcel, tray and scale (log.tests, scales.tests).
- That opening or printing the tray list saves nothing (views/tray_list.tests).
- That a correction keeps its figure's scale unless another is picked (corrections.tests).
- That a recheck, a hand-over and a blind count look blind, and so do their tray lists. blind.tests
  takes two shifts with different figures through them, and compares their text, fields, hints such
  as placeholders, and numbers of elements. It doesn't compare colors or sizes.
- All else that the page shows: the map, the log's warnings, the record, the tray list and the CSV.
  That includes when it says to hand in, and what's in view on a laptop (in_view.tests).
- That an undo takes out one whole split.
- Saving, reloading, discarding, and using two tabs (two_tabs.tests). views/copies.tests has two
  tabs make random moves while storage fills and recovers. rules/copies.tests has tabs work from
  stale saves, which is what two saves at one instant come to. A supervisor's steps are among those.

Beside the proofs, real_stones.tests sorts stones of known weight at random, and loses, swaps or
moves one, or logs a tray with more than there was. every_set.tests holds the warnings, the verdict
and the recheck to a slow model that tries every set of trays.

Tests check that each copy's warning and the signature print, and that the changes, the readings and
the tray list fit across a sheet. The scripts in test/ print large and random records to A4 and
Letter, in Chromium with the default margins, and read the sheets back. They check that no text is
covered, cropped or under 7 points, and that every tray and total is there. The phone layout was
only looked at, and no other browser's printing was tried.

## Limits

The page guards against mistakes, and isn't tamper-proof. A sorter sees the log while sorting, and
anyone can read or edit the browser's storage. Clearing that storage erases the records, so print or
download those that matter.

- A supervisor has no password. Anyone who types a name that isn't the sorter's can take a shift
  over, and anyone at that browser can carry on in that name until it's signed.
- The page can't know of other broken seals. It doubts only that of the next tray due, so a
  supervisor has to add any other to the count. A shift that was handed over before seals could be
  in doubt keeps the trays that it had to count.
- A supervisor needs a scale at least as fine as the sorter's, even if the sorter stopped for a
  faulty one. The page can't tell which scale is really used. One who began on a coarser scale
  before there was this limit keeps it. A correction can still give a logged figure any scale, with
  a reason, and is listed as a change.
- Work whose save failed is only in its tab until that tab's next good save. Until then no other tab
  knows of it, so one may say to hand in, and closing or reloading the tab loses it.
- Each copy hides its figures during its own weigh-back, hand-over and counts. A copy that shows its
  record, or is still being logged, shows them even while another is being counted. The CSV doesn't
  mention other copies.
- A tray list that's printed while sorting has the logged figures, and the page can't hide that
  sheet during the weigh-back.
- The tray list gives a status, but no difference and no note of a changed slip. Those are on the
  record.
- A map that has been zoomed in by hand isn't panned to the tray in hand.
- Discarding a shift that has no readings takes its list of changes with it.
- Reload any tab that was opened before this version of the page. It goes by the older rules, and
  its saves drop any doubt about a seal. One from before there were hand-overs can't open a shift
  that's been handed over, and one that it refers or stops shows its figures and is final. One from
  the page's first version also lists no changes, and doesn't warn of copies. A reading that it
  saves is kept, unless another such tab overwrites it, or the shift was being discarded.

## Stet's parts

The page uses the starter's look, extra/data_table, extra/zoomable, icons, and the dialog, toasts
and combobox widgets. It leaves out extra/tree_view, because a regrouped tray has several parents,
so the map is drawn here. It leaves out tabs, so that all of a shift's parcels show and print
together. The tray list doesn't use data_table's groups, since its rows go by number and not by
grade.
