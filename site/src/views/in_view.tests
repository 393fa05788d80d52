// With 30 trays the maps are several screens tall, and the part that matters has to be in view.
import test_tabs { BrowserTab, css }
import ../rules/helpers { logged, read_next, shift_after, blank, weighed }
import ../rules/shift { Shift }
import ./steps { as_save, open_saved, read_tray, take_over }

with test_tabs

const laptop = (1366, 650)
const phone = (390, 650)

// A is split into A1 to A10, and each of those into three blank trays, from A11 to A40.
fn thirty_trays(read_count: Size, short: [Str] = []) -> Shift {
  var large = shift_after([
    :issue("Large", weighed(300, 150)),
    :sort(0, [0], List.filled(10, logged(30, 15))),
  ])
  for size in 1..=10 {
    large.log(:sort(0, [size], List.filled(3, blank)), large.started)
  }

  large.begin_weigh_back()
  for tray in copy large.due[..read_count] {
    read_next(edit large, weighed(if short.has(tray.code()) { 9 } else { 10 }, 5))
  }

  large
}

fn is_on_screen(tab: BrowserTab, target: Str) -> Bool {
  box = tab.bounding_box(target)
  box.y >= 0.0 and box.y + box.height <= F64(laptop.1)
}

fn shows_trays(tab: BrowserTab, trays: [Int]) -> Bool {
  maps = tab.bounding_box(css(".maps"))
  trays.all(tray => {
    card = css("#tray-0-{tray}")
    box = tab.bounding_box(card)
    is_on_screen(tab, card) and box.y >= maps.y and box.y + box.height <= maps.y + maps.height
  })
}

test "the tray in hand is in view with its prompt, and then the first marked branch is" {
  set_time_limit(120s)
  tab = open_saved(as_save(thirty_trays(29, short: ["A30"])), window: laptop)
  expect shows_trays(tab, [40]) and is_on_screen(tab, css("#answer"))
  expect not shows_trays(tab, [29])
  read_tray(tab, "A40", "9", "5", "T1")
  expect shows_trays(tab, [7, 29, 30, 31]) and is_on_screen(tab, "Begin the recheck")
  tab.click("Begin the recheck")
  for code in ["A29", "A30", "A31"] { read_tray(tab, code, "10", "5", "S{code}") }
  expect shows_trays(tab, [38]) and is_on_screen(tab, css("#answer"))
}

test "a long list of trays to recheck doesn't push the map out of view" {
  set_time_limit(120s)
  tab = open_saved(
    as_save(thirty_trays(30, short: ["A17", "A20", "A23", "A26", "A29", "A32", "A35", "A38"])),
    window: laptop,
  )
  expect shows_trays(tab, [3, 17, 18, 19]) and is_on_screen(tab, "Begin the recheck")
}

test "on a phone it's the prompt that stays in view" {
  set_time_limit(120s)
  expect is_on_screen(open_saved(as_save(thirty_trays(29)), window: phone), css("#answer"))
}

test "so is the first marked branch at a hand-over, and the tray in the supervisor's hand" {
  set_time_limit(120s)
  var large = thirty_trays(26, short: ["A30"])
  large.stop()
  tab = open_saved(as_save(large), window: laptop)
  expect shows_trays(tab, [7, 29, 30, 31]) and is_on_screen(tab, css(".hand-over h2"))
  take_over(tab)
  for code in ["A29", "A30", "A31"] { read_tray(tab, code, "10", "5", "S{code}") }
  expect shows_trays(tab, [37]) and is_on_screen(tab, css("#answer"))
}

test "the log's table starts on the first screen, and its map comes after it" {
  set_time_limit(120s)
  var large = thirty_trays(0)
  large.return_to_sorting()
  tab = open_saved(as_save(large), window: laptop)
  expect is_on_screen(tab, "Edit figures for A1")
  expect tab.bounding_box("Edit figures for A40").y < tab.bounding_box(css(".map")).y
}

test "the tray in hand is in view again after the tray list, even if that was reloaded" {
  set_time_limit(120s)
  tab = open_saved(as_save(thirty_trays(29)), window: laptop)
  tab.click("Tray list")
  if each(true, false) { tab.reload() }
  tab.click("Back to the shift")
  expect shows_trays(tab, [40]) and is_on_screen(tab, css("#answer"))
  expect tab.is_focused(css("#answer"))
}
