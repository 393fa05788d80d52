# Reviews

## 2027-01-08, at 627528e

"10 / 9.50" is 10 stones of 9.50 ct. Scales read to 0.01 ct.

### What was tried

The built page was driven in Chromium 156, and printed to PDF.

- Ninety random sortings of stones of known weight: honest, with a stone lost, and with it found by
  the supervisor. Every verdict was right, the short tray was always rechecked, and every row and
  parcel total on the tray list matched a separate model.
- Two tabs that seal at one instant, full storage that recovers, and a browser killed just after a
  seal. No reading was lost.
- Odd weights, seals, sizes and notes, formulas in the CSV, keys at a scanner's speed, the three
  drills, a phone's width, and printing in dark mode.
- A hundred splits in a chain, and 750 saved shifts. Nothing took a second.

### Bugs

**1. A large parcel's printed record overprints itself, and loses logged figures.**

- *Input.* A is 300 / 150.00. Split it into A1 to A28, each 10 / 5.00, A29, 13 / 6.11, and A30,
  7 / 3.89. Regroup A29 and A30 into a blank A31. Read every tray correctly, and print the record on
  A4 with the default margins.
- *Right answer.* All of the record can be read on paper. README.md says that every figure that was
  ever logged is on the record, and to print the records that matter.
- *What it did.* "Changes to the log" and "Every reading" are printed on top of the map, and hide it
  from A19 down. The figures of A29 and A30 are given only on the map, so they're on none of the
  seven sheets. Nor are those trays' grades. Nothing on the screen warns of it.
- *It can hide the next parcel's totals too.* Split A into 30 trays of 10 / 5.00, add B as 5 / 2.50,
  and balance. A's map covers B's "Difference" and part of its "Weighed back", on A4 and on Letter.
  With 17 or 20 trays nothing overlapped. Long tray lists printed properly.

**2. Two splits can log more stones than the parcel ever had, and the shift balances.**

- *Input.* A is 10 / 10.00, and is split into blank trays A1 and A2. Split A1 into A3, 8 / 8.00, and
  a blank A4. Split A2 into A5, 8 / 8.00, and a blank A6. Regroup A3 to A6 into a blank A7, and read
  it as 10 / 10.00.
- *Right answer.* A warning in the log, and a referral. A3 and A5 share no stone, so A gave at least
  16 of its 10. README.md says that a split can't give more than went into it, even if some of its
  trays weren't logged, and that logged trays are held against the slip. The page does warn if the
  first 8 is logged on A1, and the second on a tray from A2.
- *What it did.* The log has no warning. The record says "Every stone is accounted for" and to hand
  in, and only names A3 and A5 as "logged but not checked".
- *Even that note can be missing.* In place of the regrouping, split A3 into A7 and A8, each
  4 / 4.00, and regroup A4, A7 and A8 into a blank A9. Read A5 as 8 / 8.00, and A6 and A9 as
  1 / 1.00 each. A9 was filled with 8 logged stones and holds 1, yet every comparison agrees and the
  record has no warning. In both cases the bench does add up to the slip.

**3. A seal can be used twice if it isn't plain ASCII.** This one is minor.

- *Input.* Seal five trays with "é1", "É1", "S1", "S1" followed by a zero-width space (U+200B), as
  a paste can bring, and a zero-width space alone.
- *Right answer.* The second, fourth and fifth are refused. README.md says that a seal is used once
  in a shift, whatever its spaces or case, and each reading needs one.
- *What it did.* It took all five. The record shows S1 on two trays, and no seal on the last.

### For the owner to decide

README.md names these gaps. Each was tried, and could hurt someone.

- **The tray list doesn't mention a changed slip.** A shift was a stone short of its 10 / 10.00. The
  supervisor corrected the slip to 9 / 9.00, blanked the short tray and signed. The list says only
  "Cleared", so whoever receives the trays can't tell.
- **A sorter can do all of that alone,** by typing any other name at the hand-over.
- **The tray list has no figures during a weigh-back, hand-over or count,** though its ticket asks
  for them on every screen. That keeps the count blind, but a list printed while sorting has them.
- **One copy gives away another's figures.** During a copy's weigh-back, the link to a finished copy
  shows every logged figure. That copy's CSV doesn't say that there's another.
- **A wrong log can balance among blank trays.** A1 was logged as 9 / 1.00 out of 10 / 10.00, and was
  regrouped with a blank A2. The record says to hand in, and names A1 as not checked.
- **Discarding an unread shift erases its changes,** so a slip can be changed without a trace by
  starting again.

README.md doesn't name these.

- **A mistyped "Other trays to count" is dropped.** Type "A1 A2", with no comma, and press "Begin
  the blind count". The only hint is "There's no other tray to pick", and the count begins without
  them. They can't be counted blind afterward.
- **The printed map can be unreadable.** One that's zoomed in prints cropped, and one with 20 splits
  in a chain prints too small to read. It's the record's only place for grades, and for some
  regrouped trays' figures.
- **The record writes "4,800 stones",** though README.md says that thousands are never marked. The
  tray list writes the same counts with no comma.
