// Follows a version from a pasted report to what it does to the sample's #4, a fixed bug.
import json
import test_tabs { css, open_tab }
import ../helpers {
  add_report, came_back, column, in_sheet, jonas_and_aiko, may_be_back, merge_cards,
  merge_report_with_4, on_card, open_file, open_with, owed, still_fixed, type_correction,
}
import ../rules/card { Report }
import ../rules/reporters { Reporter }
import ../rules/version { Version }
import ../sample { sample_board }

with test_tabs

test "a stated version reopens a bug at once" {
  tab = open_tab("/")
  add_report(tab, "Version: 2.10.1\nTwo copies of my notes")
  merge_cards(tab, 18, 4)
  expect column(tab, "confirmed") == "#4 #6 #13 #11"
}

test "a build in brackets leaves a version stated, and a question mark or quotes make it a guess" {
  set_time_limit(120s)
  (answer, versions, stage, badges) = each(
    ("14 (4512)", "14", "confirmed", came_back),
    ("3?", "3 (guess)", "fixed", may_be_back),
    (`"2.10.1"`, "2.10.1 (guess)", "fixed", may_be_back),
  )
  tab = open_with(["From: kim@example.com\nVersion: {answer}\nNotes double up"])
  expect on_card(tab, 18, ".versions") == versions
  merge_cards(tab, 18, 4)
  expect column(tab, stage).starts_with("#4") and on_card(tab, 4, ".badge") == badges
}

test "beta makes a build early even as a word of its own, and pre only when it's joined on" {
  set_time_limit(120s)
  (answer, versions, badges) = each(
    ("2.10-pre", "2.10-pre", still_fixed),
    ("2.10 beta", "2.10-beta (guess)", still_fixed),
    ("2.10 pre", "2.10 (guess)", may_be_back),
  )
  tab = open_with(["From: kim@example.com\nVersion: {answer}\nNotes double up"])
  expect on_card(tab, 18, ".versions") == versions
  merge_cards(tab, 18, 4)
  expect column(tab, "fixed") == "#4" and on_card(tab, 4, ".badge") == badges
}

test "a stray number doesn't reopen a bug" {
  set_time_limit(120s)
  (text, versions, badges) = each(
    (
      "Two copies of my notes\nBrowser: Firefox\nVersion: 121.0\nApp version: 2.9.1",
      "2.9.1",
      still_fixed,
    ),
    (
      "Two copies of my notes\n- OS: macOS\n- Browser: chrome\n- Version: 120",
      "120 (guess)",
      may_be_back,
    ),
    ("I haven't updated to 2.10 yet.", "2.10 (guess)", may_be_back),
    (
      "Fieldnote 2.9.1 makes two copies of my notes. My iPhone is on 17.2.",
      "17.2 (guess)",
      may_be_back,
    ),
    ("Version: 2.10.1\nVersion: 2.9.1\nTwo copies of my notes", "2.10.1 (guess)", may_be_back),
  )
  tab = open_tab("/")
  add_report(tab, text)
  expect on_card(tab, 18, ".versions") == versions
  merge_cards(tab, 18, 4)
  expect column(tab, "fixed") == "#4" and column(tab, "inbox") == "#17 #16 #15 #14 #12"
  expect on_card(tab, 4, ".badge") == badges
}

test "another number on a version's line doesn't reopen a bug" {
  set_time_limit(120s)
  (line, badges) = each(
    ("Version: 2.9.1/Chrome 120.0", still_fixed),
    ("App version: 2.9.1(451) on iPhone 17.2", still_fixed),
    ("Version: macOS Sonoma 14.2, Fieldnote 2.9.1", may_be_back),
    ("Version: older than 2.10", may_be_back),
    ("App version: Android 2.10.1", may_be_back),
  )
  tab = open_tab("/")
  add_report(tab, "Two copies of my notes\n{line}")
  merge_cards(tab, 18, 4)
  expect on_card(tab, 4, ".badge") == badges
}

test "the example in a form isn't taken for the report's version" {
  set_time_limit(120s)
  (text, versions) = each(
    ("Version: [e.g. 2.10.1]", "no version"),
    ("Version: <!-- e.g. 2.10.1 --> 2.9.1", "2.9.1"),
    ("<!-- Like this:\nApp version: 2.10.1\n-->\nVersion: 2.9.1", "2.9.1"),
  )
  tab = open_tab("/")
  add_report(tab, "Two copies of my notes\n{text}")
  expect on_card(tab, 18, ".versions") == versions
  merge_cards(tab, 18, 4)
  expect on_card(tab, 4, ".badge") == still_fixed
}

test "the answer under a form's heading or bold label is its version" {
  set_time_limit(120s)
  (text, versions, badges) = each(
    ("### What happened?\n\nNotes double up\n\n### Version\n\n2.10.1", "2.10.1", came_back),
    ("Notes double up\n**App version**\n2.10.1", "2.10.1", came_back),
    (
      "### What happened?\n\nNotes double up\n\n### OS\n\nmacOS\n\n### Version\n\n14.2",
      "14.2 (guess)",
      may_be_back,
    ),
    (
      "### What happened?\n\nNotes double up. I'm on 2.10.1.\n\n### Version\n\n_No response_",
      "2.10.1 (guess)",
      may_be_back,
    ),
  )
  tab = open_tab("/")
  add_report(tab, text)
  expect on_card(tab, 18, ".versions") == versions and on_card(tab, 18, "h3").starts_with("Notes")
  merge_cards(tab, 18, 4)
  expect on_card(tab, 4, ".badge") == badges
}

test "a version among other words reopens nothing, and changes no reply, until it's confirmed" {
  set_time_limit(180s)
  answer = each(
    "didn't update to 2.10.0 yet",
    "can't install 2.10.0",
    "2.10.0 won't install",
    "Fieldnote 2.10.0",
  )
  tab = open_tab("/")
  merge_report_with_4(tab, "From: kim@example.com\nVersion: {answer}")
  expect column(tab, "fixed") == "#4"
  expect on_card(tab, 4, ".badge") == may_be_back
  expect owed(tab).filter(group => group.contains("#4"))
    == ["Please update on #4: {jonas_and_aiko}", "Which version? on #4: kim@example.com"]

  in_sheet(tab, 4, () => {
    expect tab.texts(css("#report-18 .origin")) == ["kim@example.com · 2.10.0 (guess)"]
    tab.click("Confirm 2.10.0 for #18")
  })

  expect column(tab, "confirmed") == "#4 #6 #13 #11"
  expect on_card(tab, 4, ".badge") == came_back
}

test "an old version among other words is a guess that's owed an update" {
  tab = open_tab("/")
  merge_report_with_4(tab, "From: kim@example.com\nVersion: 2.9.4 on macOS 14.2")
  expect on_card(tab, 4, ".versions") == "2.9.0 – 2.9.4 (guess)"
  expect column(tab, "fixed") == "#4" and on_card(tab, 4, ".badge") == still_fixed
  expect owed(tab).has("Please update on #4: {jonas_and_aiko}, kim@example.com")
}

test "an earlier board still states a version that would now be a guess, until it's corrected" {
  set_time_limit(120s)
  text = "From: kim@example.com\nVersion: didn't update to 2.10.0 yet\nNotes double up"
  as_read = Report {
    id: 0,
    text,
    reporter: Reporter { email: "kim@example.com" },
    stated: Version.parse("2.10.0"),
  }

  var earlier = sample_board()
  earlier.merge(earlier.add(as_read, "Notes double up"), 4)
  tab = open_tab("/")
  open_file(tab, json.encode(earlier).bytes)
  expect column(tab, "confirmed") == "#4 #6 #13 #11"
  expect on_card(tab, 4, ".versions") == "2.9.0 – 2.10.0"
  in_sheet(tab, 4, () => type_correction(tab, 18, "Version", "2.9.4"))
  expect column(tab, "fixed") == "#4"
}
