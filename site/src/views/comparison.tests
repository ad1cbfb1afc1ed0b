import test_tabs { css, open_tab }
import ../helpers { column, on_card, open_card }

with test_tabs

test "a comparison marks the shared words in both reports, and can merge them" {
  tab = open_tab("/")
  tab.click("Compare #14 with #13")
  expect tab.texts(css("dialog .stage-inbox mark")).join(" ")
    == "dark theme code blocks black black"
  expect tab.texts(css("dialog .stage-confirmed mark")).join(" ")
    == "Code blocks dark dark theme code blocks black"
  tab.click("Yes, merge them")
  expect on_card(tab, 13, ".headcount") == "1 reporter in 2 reports"
  tab.click("Undo")
  expect tab.count(css("dialog")) == 0
}

test "a comparison can be put off, or turned down" {
  tab = open_tab("/")
  tab.click("Compare #14 with #13")
  tab.click("Decide later")
  tab.click("Compare #14 with #13")
  tab.click("No, they differ")
  expect not tab.is_visible("Compare #14 with #13") and tab.count(css("dialog")) == 0
}

test "any two cards can be merged without dragging" {
  tab = open_tab("/")
  open_card(tab, 12)
  tab.type("Merge with another card", "welcome")
  tab.press("enter")
  expect tab.texts(css(".comparison .outcome")) == ["#3 reopens: 2.10.1 already has the 2.8.0 fix."]
  tab.click("Yes, merge them")
  expect tab.texts(css("dialog h2")) == ["Sign-in loops back to the welcome screen"]
  tab.click("Close")
  expect column(tab, "confirmed") == "#3 #6 #13 #11"
}
