import test_tabs { css, open_tab }
import ./helpers { verdict }

with test_tabs

test "the sample district is accepted, and three buildings take turns to set its limit" {
  tab = open_tab("/")
  expect verdict(tab) == ["Accepted", "Every building stays warm at all 36 outdoor degrees."]
  expect tab.texts(css(".limit-strip li")) == ["Old School", "Mill Flats", "Care Home"]
}
