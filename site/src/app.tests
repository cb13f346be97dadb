import test_tabs { css, open_tab }
import ./helpers { verdict }

with test_tabs

test "the sample district is accepted, and three buildings take turns to set its limit" {
  tab = open_tab("/")
  expect verdict(tab) == ["Accepted", "Every building stays warm at all 36 outdoor degrees."]
  expect tab.texts(css(".limit-strip li")) == ["Old School", "Mill Flats", "Care Home"]
}

test "a saved plan that can't be read gives way to the sample, with a warning" {
  tab = open_tab("/")
  expect tab.count(css(".alert")) == 0
  tab.store(:local, "heating-plan", `{"buildings":[]}`)
  tab.reload()
  expect tab.has_text(css(".alert"), "couldn’t be read") and verdict(tab)[0] == "Accepted"
}
