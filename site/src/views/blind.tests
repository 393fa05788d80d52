// Two sorters work side by side. They have the same trays, but no figure in common, and one is a
// stone short where the other is heavy. If the weigh-back is blind, their pages can't be told
// apart.
import test_tabs { BrowserTab, css }
import ./steps { add_parcel, answer, edit_figures, sort, sorted_shift, start_shift }

with test_tabs

// These attributes get shown, read aloud or checked by the browser, but aren't in the page's text.
const hints: [Str] = [
  "placeholder", "title", "value", "label", "alt", "min", "max", "pattern", "maxlength", "size",
  "aria-label", "aria-description", "aria-valuetext", "aria-invalid",
]

data Look {
  screen: Text,
  // A picture of the stones would give away their count.
  element_count: Int,
  answer_hints: List<Text?>,
  // For each digit, how many elements have it in a hint.
  hinted_digits: List<Int>,
}

fn look(tab: BrowserTab) -> Look {
  (_address, screen) = tab.screen().cut('\n')
  field = css("#answer")
  Look {
    screen: screen else panic("the page shows something"),
    element_count: tab.count(css("body *")),
    answer_hints: if tab.is_visible(field) {
      hints.map(it => tab.attribute(field, it))
    } else {
      []
    },
    hinted_digits: List.filled_by(
      10,
      digit => tab.count(css(hints.map(name => "[{name}*='{digit}']").join(", "))),
    ),
  }
}

data Pair { short: BrowserTab, heavy: BrowserTab }

fn Pair.new() -> Pair {
  heavy = start_shift(browser: "the next bench")
  add_parcel(heavy, "JWA-1", "153", "106.01")

  // Only this one has a change to its log, and not even that may show.
  edit_figures(heavy, "A", "152", "105.44")
  sort(heavy, "A", ["A"], [("A1", "143", "98.5"), ("A2", "9", "6.94")])
  sort(heavy, "A", ["A1"], [("A3", "", ""), ("A4", "", "")])
  Pair { short: sorted_shift(), heavy }
}

fn Pair.expect_alike(self) {
  expect look(@short) == look(@heavy) and @short.title() == @heavy.title()
}

fn Pair.click(self, button: Str) {
  for tab in [@short, @heavy] { tab.click(button) }
  @expect_alike()
}

fn Pair.look_at_tray_list(self) {
  for button in ["Tray list", "Back to the shift"] { @click(button) }
}

fn Pair.answer(self, short: Str, heavy: Str) {
  expect @short.value(css("#answer")) == ""
  answer(@short, short)
  answer(@heavy, heavy)
}

// Each sorter's figures are a count and a weight.
fn Pair.weigh_and_count(self, short: (Str, Str), heavy: (Str, Str)) {
  @answer("0", "0")
  @expect_alike()

  // The last prompt repeats what was just typed, so they first get there with the same figures.
  for _ in 0..2 {
    @answer("1", "1")
    @expect_alike()
  }

  for _ in 0..2 { @click("Back") }
  @answer(short.1, heavy.1)
  @expect_alike()
  @answer(short.0, heavy.0)
}

fn Pair.read_tray(self, short: (Str, Str), heavy: (Str, Str), seal: Str) {
  @weigh_and_count(short, heavy)
  @answer(seal, seal)
  @expect_alike()
}

test "no screen of a weigh-back depends on the log's figures or an earlier reading" {
  set_time_limit(120s)
  pair = Pair()
  expect look(pair.short) != look(pair.heavy)

  pair.click("Begin weigh-back")
  pair.look_at_tray_list()
  pair.read_tray(("37", "28.64"), ("9", "6.94"), "S1")
  pair.read_tray(("19", "20.07"), ("140", "95.55"), "S2")
  pair.read_tray(("26", "21.12"), ("3", "4.30"), "S3")

  pair.click("Begin the recheck")
  pair.read_tray(("18", "20.07"), ("140", "94.85"), "S4")
  pair.look_at_tray_list()
  for tab in [pair.short, pair.heavy] { tab.reload() }
  pair.expect_alike()
  pair.read_tray(("26", "21.12"), ("3", "4.30"), "S5")

  pair.click("All shifts")
  pair.click("Continue")
  pair.click("Begin the recheck")
  pair.weigh_and_count(("20", "20.07"), ("140", "94.20"))
  pair.answer("S6", "S6")
  for tab in [pair.short, pair.heavy] { expect tab.is_visible("Every stone is accounted for") }
}

test "nor does the hand-over, or any screen of the supervisor's blind count" {
  set_time_limit(120s)
  pair = Pair()
  pair.click("Begin weigh-back")
  pair.read_tray(("36", "28.64"), ("9", "7.94"), "S1")
  pair.read_tray(("20", "20.07"), ("140", "94.20"), "S2")
  for button in ["Stop for a supervisor", "Stop", "All shifts", "Continue"] { pair.click(button) }
  pair.look_at_tray_list()
  for tab in [pair.short, pair.heavy] { tab.type("Supervisor's name", "Floor Two") }
  pair.click("Begin the blind count")

  // One sorter's tray agrees now, and the other's doesn't.
  pair.read_tray(("37", "28.64"), ("9", "7.94"), "S3")
  pair.look_at_tray_list()
  for tab in [pair.short, pair.heavy] { tab.reload() }
  pair.expect_alike()
  pair.weigh_and_count(("26", "21.12"), ("3", "4.30"))
  pair.answer("S4", "S4")
  expect look(pair.short) != look(pair.heavy)
}
