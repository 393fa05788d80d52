import sim { always }
import test_tabs { BrowserTab, css }
import ./steps { read_tray, read_trays, recheck, weighing_back }

with test_tabs

fn read_one_short(tab: BrowserTab) {
  read_trays(tab, [("A2", "37", "28.64"), ("A3", "19", "20.07"), ("A4", "26", "21.12")])
}

fn shows_any(tab: BrowserTab, figures: [Str]) -> Bool {
  figures.any(
    figure => tab.has_text(css("main"), figure) or tab.has_text(css(".tray text"), figure)
  )
}

const logged_figures: [Str] = ["83", "46", "41.19"]

test "a miscount is narrowed to its branch, and a recheck clears it" {
  tab = weighing_back()
  read_one_short(tab)
  expect tab.texts(css(".list .code")) == ["A3", "A4"]
  expect tab.texts(css(".list div")) == ["Seal S2", "Seal S3"]
  expect tab.texts(css("[data-tone=flagged] tspan")) == ["A1", "A3", "A4"]

  tab.click("Begin the recheck")
  expect tab.has_text(css("#instruction"), "seal S2") and tab.is_visible("0 of 2 sealed")
  read_tray(tab, "A3", "20", "20.07", "S4")

  // The branch agrees by now, but the page doesn't let on until the round is over.
  expect tab.texts(css("[data-tone=flagged] tspan")) == ["A1"]
  tab.reload()
  read_tray(tab, "A4", "26", "21.12", "S5")
  expect tab.is_visible("Every stone is accounted for")
}

test "no expected figure or earlier reading shows, even after a reload" {
  tab = weighing_back()
  tab.click("Back to the log")
  expect logged_figures.all(figure => shows_any(tab, [figure]))
  tab.click("Begin weigh-back")
  expect not shows_any(tab, ["37", "28.64"])
  always(() => not shows_any(tab, logged_figures), () => read_one_short(tab))

  hidden = logged_figures + ["37", "28.64", "19", "20.07", "26", "21.12", "45"]
  always(
    () => not shows_any(tab, hidden),
    () => {
      tab.reload()
      tab.click("Begin the recheck")
      read_tray(tab, "A3", "20", "20.08", "S4")
    },
  )
}

test "two different counts get a third, and then a supervisor" {
  tab = weighing_back()
  read_one_short(tab)
  recheck(tab, [("A3", "18", "20.07"), ("A4", "26", "21.12")], first_seal: 4)
  expect tab.is_visible("The figures still don't agree")
  expect tab.texts(css(".list div")) == ["Seal S4"]
  recheck(tab, [("A3", "17", "20.07")], first_seal: 6)
  expect tab.is_visible("Call a supervisor")
}

test "the sorter can stop for a supervisor, after saying so twice" {
  tab = weighing_back()
  tab.click("Stop for a supervisor")
  tab.click("Carry on")
  read_tray(tab, "A2", "37", "28.64", "S1")
  tab.click("Stop for a supervisor")
  tab.click("Stop")
  expect tab.is_visible("Stopped for a supervisor")
}
