import sim { always }
import test_tabs { BrowserTab, css, role }
import ./cases { log_alone_wrong, stone_short, stopped_early }
import ./steps {
  add_parcel, answer, break_off, count_blind, open_saved, pick_tray, read_tray, rows, sign,
  start_shift, stop, take_over, verdict,
}

with test_tabs

fn shows_figures(tab: BrowserTab) -> Bool {
  ["10.00", "4.00", "6.00", "5.20", "5.30", "0.80", " stones · ", "short", "Download"].any(
    figure => tab.has_text(css("main"), figure) or tab.has_text(css(".tray text"), figure)
  )
}

test "the hand-over names the tray to count and its last seal, and shows no figure" {
  tab = stone_short()
  for _ in 0..2 {
    expect tab.texts(css(".list li")) == ["A2 Seal S4"] and not shows_figures(tab)
    expect tab.texts(css("[data-tone=flagged] tspan")) == ["A2"]
    tab.reload()
  }

  always(
    () => not shows_figures(tab),
    () => {
      take_over(tab)
      tab.reload()
      expect tab.has_text(css("#instruction"), "seal S4")
      for typed in ["0", "6.01"] { answer(tab, typed) }
    },
  )
  for typed in ["6", "T1"] { answer(tab, typed) }
  expect shows_figures(tab)
}

test "a supervisor's name can't be blank or the sorter's" {
  tab = start_shift(sorter: "Bench One")
  add_parcel(tab, "JWA-1", "10", "10.00")
  tab.click("Begin weigh-back")
  stop(tab)
  for name in ["", " \u{a0}\u{200b}"] {
    tab.type("Supervisor's name", name)
    tab.click("Begin the blind count")
    expect tab.texts(role(:alert)) == ["Enter your name, which goes on the record."]
  }

  for name in [" bench  ONE", "BenchOne", "Bench\u{a0}O\u{200b}ne"] {
    tab.type("Supervisor's name", name)
    tab.click("Begin the blind count")
    expect tab.has_text(role(:alert), "That's the sorter's name.")
  }
}

test "a blind reading needs a new seal, becomes the latest, and leaves the sorter's verdict" {
  tab = stone_short()
  take_over(tab)
  read_tray(tab, "A2", "6", "6.00", "S1")
  expect tab.has_text(role(:alert), "That seal has been used already")
  answer(tab, "T1")
  tab.reload()
  expect tab.texts(css(".verdict h2")) == ["Unsigned"] and not tab.has_text(css("main"), "Hand in")
  expect tab.count(css(".verdict li")) == 0
  expect rows(tab, ".readings")[3..] == [
    "A2 | Recheck 2 | 5 | 5.20 | S4 | 9:00 AM | Naledi | Rechecked",
    "A2 | Blind count | 6 | 6.00 | T1 | 9:00 AM | Floor Two | Final",
  ]
  expect tab.texts(css(".sorters p, .sorters li")) == [
    "Naledi was referred to a supervisor.",
    "A2 was 1 stone short and 0.80 ct light at the weigh-back.",
  ]
}

test "a stopped shift's count has its unread trays too, and keeps what was sealed if it's broken off" {
  tab = stopped_early()
  expect tab.texts(css(".list li")) == ["A2 Seal S1", "A4 Not weighed back"]
  count_blind(tab, [("A2", "37", "28.64")])
  for button in ["Break off the count", "Carry on"] { tab.click(button) }
  for typed in ["0", "21.19"] { answer(tab, typed) }
  break_off(tab)
  expect tab.texts(css(".readings tbody td:nth-child(5)")) == ["S1", "S2", "T1"]
  expect tab.texts(css(".sorters p, .sorters li")) == [
    "Naledi stopped the weigh-back for a supervisor.",
    "A2 was 1 stone short and 0.64 ct light at the weigh-back.",
  ]
}

test "other trays can be added, and Enter in that field doesn't begin the count" {
  set_time_limit(120s)
  tab = stopped_early()
  tab.type("Supervisor's name", "Floor Two")
  tab.type(css("#trays"), "A9")
  tab.press("enter")
  expect tab.is_visible("Hand-over")
  tab.type(css("#trays"), "a")
  expect tab.texts(css("[role=option]")) == ["A3"]
  pick_tray(tab, "A3")
  take_over(tab)
  expect tab.texts(css(".tray .detail"))
    == ["Emptied", "Emptied", "In hand", "To count", "To count"]
}

test "a tray whose code is typed and left is counted too" {
  set_time_limit(120s)
  tab = stopped_early()
  tab.type(css("#trays"), "a3")
  take_over(tab)
  expect tab.is_visible("0 of 3 sealed")
}

test "with no tray to count, the record shows as soon as there's a name" {
  tab = log_alone_wrong()
  expect tab.has_text(css(".hand-over"), "No tray is in doubt.") and not shows_figures(tab)
  take_over(tab)
  expect tab.texts(css(".verdict li")) == ["A1 was logged with 1.00 ct more than there was in A."]
}

const saved_as_referred: Str = embed "../rules/samples/before_hand_overs_referred.json"
const saved_while_weighing: Str = embed "../rules/samples/before_hand_overs_weighing.json"

test "a shift that closed before there were hand-overs opens on its record, and is final" {
  (outcome, headline, badge) = each(
    ("referred", "Call a supervisor", "Referred"),
    ("stopped", "Stopped for a supervisor", "Stopped"),
  )
  tab = open_saved(saved_as_referred.replace("referred", outcome))
  expect verdict(tab) == [headline, "A2 was 1 stone short and 0.80 ct light at the weigh-back."]
  expect tab.texts(css("main > header button")) == ["Download CSV", "Print"]
  expect tab.count(css(".verdict button, .sorters, main form")) == 0
  tab.click("All shifts")
  expect tab.texts(css(".list .badge")) == [badge] and not tab.is_visible("Continue")
  tab.click("Tray list")
  expect tab.texts(css(".standing, .trays td:nth-child(3)")) == [badge, "4", "5"]
}

test "one that was saved in the middle of its weigh-back is handed over when it's stopped" {
  tab = open_saved(saved_while_weighing)
  stop(tab)
  expect tab.is_visible("Hand-over") and tab.texts(css(".list li")) == ["A2 Not weighed back"]
}

const saved_with_coarser_scale: Str = embed "../rules/samples/older_coarser_count.json"

test "a supervisor who began on a coarser scale, while that was allowed, keeps it" {
  tab = open_saved(saved_with_coarser_scale)
  expect tab.has_text(css("hgroup"), "Supervisor Floor Two · scale reads to 0.01 ct")
  read_tray(tab, "A2", "6", "6.00", "S4")
  sign(tab, "")
  expect tab.is_visible("Cleared")
}

const saved_at_a_seal: Str = embed "../rules/samples/older_stopped_at_a_seal.json"

test "one that was stopped before a seal could be in doubt keeps its trays to count" {
  tab = open_saved(saved_at_a_seal)
  expect tab.has_text(css(".hand-over"), "No tray is in doubt.")
  take_over(tab)
  sign(tab, "")
  expect tab.is_visible("Cleared")
}
