import test_tabs { css, open_tab, role }

with test_tabs

test "a shift needs a sorter's name" {
  tab = open_tab("/")
  tab.click("Start the shift")
  expect tab.texts(role(:alert)) == ["Enter your name, which goes on the record."]
}

test "a shift outlasts a reload, and is listed on the first screen" {
  tab = open_tab("/")
  tab.type("Sorter", "Naledi")
  tab.type("Your bench scale reads to", "0.005 ct")
  tab.click("Start the shift")
  tab.reload()
  expect tab.is_visible("Sorting log") and tab.has_text(css("hgroup"), "scale reads to 0.005 ct")
  tab.click("Weigh-Back")
  expect tab.texts(css(".list .badge")) == ["Sorting"]
}

test "a link to a shift that isn't here says so" {
  expect open_tab("/?shift=elsewhere").is_visible("See all shifts")
}

test "the sorter is told when nothing can be saved" {
  tab = open_tab("/")
  tab.set_storage_full(true)
  tab.type("Sorter", "Naledi")
  tab.click("Start the shift")
  expect tab.has_text(role(:alert), "This browser isn't saving your work.")
}
