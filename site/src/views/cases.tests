// Shifts that don't balance, each as far as its hand-over, for the supervisor's tests to use.
import test_tabs { BrowserTab }
import ./steps {
  add_parcel, issued, read_tray, read_trays, read_twice, recheck, sort, stop, weighing_back,
}

pub fn usual_shift() -> BrowserTab {
  tab = issued("10", "10.00")
  sort(tab, "A", ["A"], [("A1", "4", "4.00"), ("A2", "6", "6.00")])
  tab.click("Begin weigh-back")
  tab
}

// A2's seals are S2, S3 and S4.
pub fn stone_short() -> BrowserTab {
  tab = usual_shift()
  read_trays(tab, [("A1", "4", "4.00"), ("A2", "5", "5.20")])
  recheck(tab, [("A2", "5", "5.30")], first_seal: 3)
  recheck(tab, [("A2", "5", "5.20")], first_seal: 4)
  tab
}

// A stone of A's is in B.
pub fn stray_stone() -> BrowserTab {
  tab = issued("10", "10.00")
  add_parcel(tab, "ORA-2", "5", "2.50")
  tab.click("Begin weigh-back")
  read_twice(tab, [("A", "9", "9.78"), ("B", "6", "2.72")])
  tab
}

// A4 wasn't reached.
pub fn stopped_early() -> BrowserTab {
  tab = weighing_back()
  read_trays(tab, [("A2", "36", "28.00"), ("A3", "20", "20.00")])
  stop(tab)
  tab
}

pub fn log_alone_wrong() -> BrowserTab {
  tab = issued("10", "10.00")
  sort(tab, "A", ["A"], [("A1", "9", "11.00"), ("A2", "", "")])
  sort(tab, "A", ["A1", "A2"], [("A3", "", "")])
  tab.click("Begin weigh-back")
  read_tray(tab, "A3", "10", "10.00", "S1")
  tab
}
