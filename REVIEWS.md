# Reviews

## 2027-01-08, at 627528e

"10 / 9.50" is 10 stones of 9.50 ct. Scales read to 0.01 ct.

### What was tried

The built page was driven in Chromium 156, and printed to PDF.

- Ninety random sortings of stones of known weight: honest, with a stone lost, and with it found by
  the supervisor. Every verdict was right, the short tray was always rechecked, and every row and
  parcel total on the tray list matched a separate model.
- Two tabs that seal at one instant, full storage that recovers, and a browser killed just after a
  seal. No reading was lost.
- Odd weights, seals, sizes and notes, formulas in the CSV, keys at a scanner's speed, the three
  drills, a phone's width, and printing in dark mode.
- A hundred splits in a chain, and 750 saved shifts. Nothing took a second.

### Bugs

**1. A large parcel's printed record overprints itself, and loses logged figures.**

- *Input.* A is 300 / 150.00. Split it into A1 to A28, each 10 / 5.00, A29, 13 / 6.11, and A30,
  7 / 3.89. Regroup A29 and A30 into a blank A31. Read every tray correctly, and print the record on
  A4 with the default margins.
- *Right answer.* All of the record can be read on paper. README.md says that every figure that was
  ever logged is on the record, and to print the records that matter.
- *What it did.* "Changes to the log" and "Every reading" are printed on top of the map, and hide it
  from A19 down. The figures of A29 and A30 are given only on the map, so they're on none of the
  seven sheets. Nor are those trays' grades. Nothing on the screen warns of it.
- *It can hide the next parcel's totals too.* Split A into 30 trays of 10 / 5.00, add B as 5 / 2.50,
  and balance. A's map covers B's "Difference" and part of its "Weighed back", on A4 and on Letter.
  With 17 or 20 trays nothing overlapped. Long tray lists printed properly.

**2. Two splits can log more stones than the parcel ever had, and the shift balances.**

- *Input.* A is 10 / 10.00, and is split into blank trays A1 and A2. Split A1 into A3, 8 / 8.00, and
  a blank A4. Split A2 into A5, 8 / 8.00, and a blank A6. Regroup A3 to A6 into a blank A7, and read
  it as 10 / 10.00.
- *Right answer.* A warning in the log, and a referral. A3 and A5 share no stone, so A gave at least
  16 of its 10. README.md says that a split can't give more than went into it, even if some of its
  trays weren't logged, and that logged trays are held against the slip. The page does warn if the
  first 8 is logged on A1, and the second on a tray from A2.
- *What it did.* The log has no warning. The record says "Every stone is accounted for" and to hand
  in, and only names A3 and A5 as "logged but not checked".
- *Even that note can be missing.* In place of the regrouping, split A3 into A7 and A8, each
  4 / 4.00, and regroup A4, A7 and A8 into a blank A9. Read A5 as 8 / 8.00, and A6 and A9 as
  1 / 1.00 each. A9 was filled with 8 logged stones and holds 1, yet every comparison agrees and the
  record has no warning. In both cases the bench does add up to the slip.

**3. A seal can be used twice if it isn't plain ASCII.** This one is minor.

- *Input.* Seal five trays with "é1", "É1", "S1", "S1" followed by a zero-width space (U+200B), as
  a paste can bring, and a zero-width space alone.
- *Right answer.* The second, fourth and fifth are refused. README.md says that a seal is used once
  in a shift, whatever its spaces or case, and each reading needs one.
- *What it did.* It took all five. The record shows S1 on two trays, and no seal on the last.

### For the owner to decide

README.md names these gaps. Each was tried, and could hurt someone.

- **The tray list doesn't mention a changed slip.** A shift was a stone short of its 10 / 10.00. The
  supervisor corrected the slip to 9 / 9.00, blanked the short tray and signed. The list says only
  "Cleared", so whoever receives the trays can't tell.
- **A sorter can do all of that alone,** by typing any other name at the hand-over.
- **The tray list has no figures during a weigh-back, hand-over or count,** though its ticket asks
  for them on every screen. That keeps the count blind, but a list printed while sorting has them.
- **One copy gives away another's figures.** During a copy's weigh-back, the link to a finished copy
  shows every logged figure. That copy's CSV doesn't say that there's another.
- **A wrong log can balance among blank trays.** A1 was logged as 9 / 1.00 out of 10 / 10.00, and was
  regrouped with a blank A2. The record says to hand in, and names A1 as not checked.
- **Discarding an unread shift erases its changes,** so a slip can be changed without a trace by
  starting again.

README.md doesn't name these.

- **A mistyped "Other trays to count" is dropped.** Type "A1 A2", with no comma, and press "Begin
  the blind count". The only hint is "There's no other tray to pick", and the count begins without
  them. They can't be counted blind afterward.
- **The printed map can be unreadable.** One that's zoomed in prints cropped, and one with 20 splits
  in a chain prints too small to read. It's the record's only place for grades, and for some
  regrouped trays' figures.
- **The record writes "4,800 stones",** though README.md says that thousands are never marked. The
  tray list writes the same counts with no comma.

## 2027-01-08, second review, at 8af355d

The code is as it was for the review above, so bugs 1 to 3 are still open.

### What was tried

The built page was driven in Chromium 156, mostly where the review above didn't go.

- Ninety random shifts of one to three parcels, with mixed scales, stops, reloads, broken-off
  counts, recounts, corrections and blanked trays. A separate model matched the sums, differences
  and allowances of all 685 comparisons on their records, the figures in every CSV, and every
  grade's total on the tray lists. No figure showed during a count.
- Double clicks on Undo, Stop, Break off and Sign at seven screen sizes, Back with a question open,
  a frozen tab, and a log that Back brought out of the browser's cache during a weigh-back. Nothing
  was done unasked, and no hidden figure stayed on the screen.
- Three other locales, another time zone, plain HTTP, 28 parcels, and printing from a phone's width,
  with five-digit figures, and with a seal of 96 characters.
- A thousand saved shifts of 60 trays, which opened in a second. With 60 trays all regrouped into 60
  twice, the slowest step took 1.5 s, and with 100 trays it took 10 s.

### Bugs

**4. A tray can be read with more than its only source held, and the shift balances.**

- *Input.* A is 10 / 10.00, and is split into A1, 2 / 2.00, and A2, 8 / 8.00. Split A1 into blank
  trays A3, White, and A4. Regroup A2 and A4 into a blank A5, Brown. A3 really holds 1 / 1.00 and A5
  holds 9 / 9.00, but their labels get swapped. So read A3 as 9 / 9.00, and A5 as 1 / 1.00.
- *Right answer.* A recheck of A3 and A5, and a referral if they read the same again. A3 came only
  from A1, which had 2 stones, and A5 was given all of A2's 8, so neither reading can be true.
  SPEC.md says that the results are compared with the recorded splits, and README.md that a split
  can't give more than went into it, even if some of its trays weren't logged. If the same 9 / 9.00
  is logged for A3, the page says "7 stones and 7.00 ct more than there was in A1" and refers it.
- *What it did.* There's no recheck. The record says "Every stone is accounted for" and to hand in.
  It has no warning, and no tray is "logged but not checked". The tray list says Balanced, with
  9 / 9.00 of White and 1 / 1.00 of Brown. The parcel's total is right.
- *It isn't bug 2 again.* There the log is impossible. Here the log is true, and the readings are
  impossible. README.md spells its rule out only for logged trays, but the gaps that it names don't
  cover this: A3 and A5 have different sources, and no logged figure is wrong.

### For the owner to decide

README.md gives the rule or the limit behind these. Each was tried, and could hurt someone.

- **A coarser scale can clear a loss that has been measured.** On a 0.001 ct scale, A is
  40 / 10.000 and is split into ten blank trays. Nine are read as 4 / 1.000 and one as 4 / 0.950,
  twice each, so it's referred as 0.050 ct light. The supervisor picks 0.01 ct and finds the same
  weights. The allowance grows to ±0.0505 ct, and the shift is Cleared with no note.
- **A signature whose save failed can't be saved later from its own shift.** Storage filled before
  the supervisor's only reading, and they signed "Closed with a difference". A minute after there
  was room again it was still unsaved, and a signed shift has no step left that saves. The page
  warns, and the browser asks before a reload. After one, the shift was back in its blind count,
  though the record had been seen. A new reading was marked "Blind count", and it was Cleared.

README.md doesn't name these.

- **A stop has no reason, so a broken seal can be cleared unseen.** A is 10 / 10.00, in blank trays
  A1 and A2, which are read as 3 / 3.00 and 6 / 6.00. A1 is rechecked as 4 / 4.00. The sorter finds
  A2's seal broken, and stops, as the page advises. The hand-over says "No tray is in doubt". The
  supervisor can clear it with no count and no note, and the tray list gives A2's broken seal.
- **A recount that's broken off before its seal leaves no trace.** The supervisor breaks A2's seal
  as told, enters 5 / 5.00 where the last reading was 6 / 6.00, breaks off and signs. The shift is
  Cleared, with the 6 stones and the old seal.
- **A referred sorter can just start again.** With JWA-9 a stone short and waiting for a supervisor,
  a new shift took JWA-9 as 9 / 9.00, and one of the same seals. Its record says to hand in, and
  doesn't mention the other shift. One shift also takes the same reference twice without a word.
- **The log's warning can be out of sight.** It's at the top of the page. On a laptop, with six
  trays in A, a split of B that was a stone short showed nothing in view. The sorter is meant to
  look for the stone "now", but may not scroll up until the weigh-back.
- **The page only opens at `/`.** At `/index.html` it says "There's nothing at this address", and
  from a file it asks for a web server.
