import test_tabs { css, open_tab }
import ../helpers { column, open_card }

with test_tabs

test "the line of releases is in numeric order, with the fix and each report in its place" {
  tab = open_tab("/")
  open_card(tab, 6)
  expect tab.texts(css(".releases span")) == ["#6", "2.8.2", "Fix", "2.9.1", "#7", "2.10.0"]
  expect tab.texts(css(".has-fix .release")) == ["2.9.1", "2.10.0"]
  expect tab.texts(css(".returned")) == ["#7"]
  tab.click("Close")
  open_card(tab, 8)
  expect tab.texts(css(".releases span")) == ["#8", "2.10.0", "#9", "#10", "2.10.1"]
}

test "a corrected report is judged and counted again, and keeps its text" {
  tab = open_tab("/")
  open_card(tab, 6)
  texts = tab.texts(css("pre"))
  tab.click("Correct #7")
  expect tab.value("Reporter") == "Hana Novak <hana@example.com>"
  tab.type("Reporter", "dele@example.net")
  tab.type("Version", "2.9")
  tab.click("Save")
  expect tab.texts(css("dialog .headcount")) == ["1 reporter in 2 reports"]
    and tab.texts(css("pre")) == texts
  tab.click("Close")
  expect column(tab, "fixed") == "#4 #6"
}

test "a correction with a bad version isn't saved, and Cancel forgets it" {
  tab = open_tab("/")
  open_card(tab, 6)
  tab.click("Correct #7")
  tab.type("Version", "2..1")
  expect tab.is_disabled("Save")
  tab.click("Cancel")
  tab.click("Correct #7")
  expect tab.value("Version") == "2.10.0"
}
