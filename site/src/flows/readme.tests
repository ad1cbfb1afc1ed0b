// Runs the example under "Try it" in README.md.
import test_tabs { BrowserTab, css, open_tab }
import ../helpers { came_back, click_in_sheet, column, on_card, owed, still_fixed }

with test_tabs

const example = """
  From: Kim Lee <kim@example.com>
  Version: 2.10.1
  Subject: Sync makes a second copy of a note

  I edited it offline on the train.
  """

fn open_and_paste(text: Str) -> BrowserTab {
  tab = open_tab("/")
  tab.paste(css("h1"), text)
  tab.click("Add 1 report")
  tab
}

test "the example's report is suggested for #4, and reopens it until it's split off" {
  tab = open_and_paste(example)
  expect column(tab, "inbox").starts_with("#18 ") and on_card(tab, 18, ".lookalike b") == "#4"
  expect on_card(tab, 18, ".reasons > *") == "makes | edited | train"
  expect on_card(tab, 18, ".outcome") == "#4 reopens: 2.10.1 already has the 2.10.0 fix."

  tab.click("Merge #18 with #4")
  expect column(tab, "confirmed").starts_with("#4 ") and on_card(tab, 4, ".badge") == came_back
  expect on_card(tab, 4, ".headcount") == "3 reporters in 3 reports"

  click_in_sheet(tab, 4, "Split off #18")
  expect column(tab, "inbox").starts_with("#18 ") and column(tab, "fixed") == "#4"
}

test "with an old version, the example leaves #4 fixed, and Kim is owed a reply" {
  tab = open_and_paste(example.replace("2.10.1", "2.9.4"))
  expect on_card(tab, 18, ".outcome") == "#4 stays fixed: 2.9.4 is older than the 2.10.0 fix."
  tab.click("Merge #18 with #4")
  expect column(tab, "fixed") == "#4" and on_card(tab, 4, ".badge") == still_fixed
  expect owed(tab).has("Please update on #4: jonas@example.com, aiko@example.org, kim@example.com")
}
