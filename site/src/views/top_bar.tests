import test_tabs { css }
import ../helpers { click_in_sheet, open_with_five_releases }

with test_tabs

test "the top bar counts the bugs that may be back, until they have come back" {
  tab = open_with_five_releases()
  expect tab.texts(css(".totals")) == ["18 reports on 11 cards · 1 came back · 1 may be back"]
  click_in_sheet(tab, 4, "Confirm 2.10.1 for #18")
  expect tab.texts(css(".totals")) == ["18 reports on 11 cards · 2 came back"]
}
