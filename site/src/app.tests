import test_tabs { css, open_tab, role, wait }
import ./views/steps { read_tray, read_trays, sorted_shift, weighing_back }

with test_tabs

test "a shift needs a sorter's name" {
  tab = open_tab("/")
  tab.click("Start the shift")
  expect tab.texts(role(:alert)) == ["Enter your name, which goes on the record."]
}

test "a shift outlasts a reload, and is listed on the first screen" {
  tab = open_tab("/")
  tab.type("Sorter", "Naledi")
  tab.type("Your bench scale reads to", "0.005 ct")
  tab.click("Start the shift")
  tab.reload()
  expect tab.is_visible("Sorting log") and tab.has_text(css("hgroup"), "scale reads to 0.005 ct")
  tab.click("Weigh-Back")
  expect tab.texts(css(".list .badge")) == ["Sorting"]
}

test "a link to a shift that isn't here says so" {
  expect open_tab("/?shift=elsewhere").is_visible("See all shifts")
}

test "the sorter is told when nothing can be saved" {
  tab = open_tab("/")
  tab.set_storage_full(true)
  tab.type("Sorter", "Naledi")
  tab.click("Start the shift")
  expect tab.has_text(role(:alert), "This browser isn't saving your work.")
}

test "a shift with no readings can be discarded" {
  tab = sorted_shift()
  tab.click("Weigh-Back")
  tab.click("Discard")
  tab.click("Cancel")
  expect tab.count(css(".list li")) == 1
  tab.click("Discard")
  tab.click("Discard it")
  expect tab.count(css(".list li")) == 0
}

test "one that has a reading can't be, even if the question was already open" {
  bench = weighing_back()
  home = open_tab("/")
  home.click("Discard")
  read_tray(bench, "A2", "37", "28.64", "S1")
  home.click("Discard it")
  expect home.texts(css(".list .badge")) == ["Weighing back"] and not home.is_visible("Discard")
}

test "nor can one that was stopped before its first reading" {
  tab = weighing_back()
  for button in ["Stop for a supervisor", "Stop", "All shifts"] { tab.click(button) }
  expect tab.texts(css(".list .badge")) == ["Waiting for a supervisor"]
    and not tab.is_visible("Discard")
}

test "a practice shift can be, even with a reading" {
  tab = open_tab("/")
  for button in ["The stray stone", "Do this tray for me", "All shifts", "Discard", "Discard it"] {
    tab.click(button)
  }

  expect tab.count(css(".list li")) == 0
}

test "a shift that has balanced isn't offered as open" {
  tab = weighing_back()
  read_trays(tab, [("A2", "37", "28.64"), ("A3", "20", "20.00"), ("A4", "26", "21.19")])
  tab.click("All shifts")
  expect not tab.is_visible("Continue") and tab.texts(css(".list .badge")) == ["Balanced"]
}

test "an open shift is offered first, and so is one that waits for a supervisor" {
  tab = weighing_back()
  tab.click("All shifts")
  tab.click("Continue")
  tab.click("Stop for a supervisor")
  tab.click("Stop")
  tab.click("All shifts")
  expect tab.is_visible("Naledi's shift is waiting for a supervisor.")
  tab.click("Continue")
  expect tab.is_visible("Hand-over")
}

test "the newest shift is listed first" {
  tab = sorted_shift()
  wait(1h)
  tab.click("All shifts")
  tab.click("The stray stone")
  tab.click("All shifts")
  expect tab.texts(css(".list small")) == ["JWA-0417, ORA-2208", "JWA-1"]
}
