import test_tabs { css, open_tab }
import ../rules/helpers { floor_two, logged, read_next, shift_after, weighed }
import ../rules/shift { Shift }
import ./steps {
  as_save, correct, count_blind, downloaded, open_saved, read_tray, sign, sorted_shift, storage_key,
  take_over, weighing_back,
}

with test_tabs

// A parcel is split into ten sizes, and each of those into ten colors.
fn hundred_trays() -> Shift {
  var large = shift_after([
    :issue("Large", weighed(1000, 500)),
    :sort(0, [0], List.filled(10, logged(100, 50))),
  ])
  for size in 1..=10 {
    large.log(:sort(0, [size], List.filled(10, logged(10, 5))), Moment.epoch())
  }

  large
}

test "of a hundred trays only the wrong one is rechecked, and the record has them all" {
  set_time_limit(120s)
  var large = hundred_trays()
  large.begin_weigh_back()
  for _ in 0..99 { read_next(edit large, weighed(10, 5)) }
  tab = open_saved(as_save(large))
  read_tray(tab, "A110", "10", "4.98", "R1")
  expect tab.texts(css(".list .code")) == ["A110"]
  tab.click("Begin the recheck")
  read_tray(tab, "A110", "10", "4.98", "R2")
  count_blind(tab, [("A110", "10", "4.98")])
  expect tab.texts(css(".verdict li")) == ["A110 was 0.02 ct light at the weigh-back."]
  expect [".parcel > :not(.printed-log)", ".printed-log", ".readings"].map(
    part => tab.count(css("{part} tbody tr"))
  ) == [122, 111, 102]
}

test "a supervisor can count all of a hundred trays, correct one and clear the shift" {
  set_time_limit(120s)
  var large = hundred_trays()
  large.begin_weigh_back()
  large.stop()
  expect open_saved(as_save(large)).count(css(".due li")) == 100

  large.take_over(floor_two, [])
  for _ in 0..99 { read_next(edit large, weighed(10, 5)) }
  tab = open_saved(as_save(large))
  read_tray(tab, "A110", "10", "4.98", "T1")
  correct(tab, "A110", "10", "4.98", "Misread")
  sign(tab, "")
  expect tab.is_visible("Cleared") and downloaded(tab).size == 1 + 111 + 1 + 100 + 1
  tab.click("Tray list")
  expect tab.texts(css(".trays .code")) == List.filled_by(100, at => "A{at + 11}")
  expect tab.texts(css(".totals tbody tr:last-child td"))[..4]
    == ["Whole parcel", "100", "1000", "499.98"]
}

test "a damaged shift is reported" {
  tab = open_saved(`{"id":"one"}`)
  tab.click("See all shifts")
  expect tab.is_visible("1 saved shift couldn't be read.")
}

test "its own address says so too, and not that it was never saved" {
  expect open_saved(`{"id":"one"}`)
    .has_text(css("main"), "is saved in this browser, but couldn't be read")
}

test "so is one whose due tray doesn't exist, and other shifts still open" {
  tab = weighing_back()
  address = tab.address()
  key = storage_key(address)
  good = tab.stored_file(key)?.text() else panic("the shift is saved")
  for button in ["All shifts", "The stray stone"] { tab.click(button) }
  other = tab.address()

  due = `"due":[{"parcel":0,"tray":`
  tab.store_file(key, good.replace("{due}2", "{due}9").bytes)
  tab.visit(address)
  expect tab.has_text(css("main"), "is saved in this browser, but couldn't be read")
  tab.click("See all shifts")
  expect tab.is_visible("1 saved shift couldn't be read.")
  tab.visit(other)
  expect tab.is_visible("0 of 6 sealed")
}

test "the log survives random use" {
  set_time_limit(120s)
  sorted_shift().run_random_steps(150)
}

test "so does a recheck" {
  set_time_limit(120s)
  tab = open_tab("/")
  tab.click("The stray stone")
  for _ in 0..6 { tab.click("Do this tray for me") }
  tab.run_random_steps(150)
}

test "and so does a supervisor's part" {
  set_time_limit(120s)
  tab = open_tab("/")
  for button in ["The stray stone", "Do this tray for me", "Stop for a supervisor", "Stop"] {
    tab.click(button)
  }

  take_over(tab)
  if each(true, false) {
    for _ in 0..5 { tab.click("Do this tray for me") }
  }

  tab.run_random_steps(100)
}
