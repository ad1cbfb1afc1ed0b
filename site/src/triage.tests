import test_tabs { BrowserTab, css, open_tab, role, wait }
import ./helpers {
  add_report, click_in_sheet, column, compare, in_sheet, is_inside, merge_cards,
  merge_report_with_4, on_card, open_card, type_correction, type_fix,
}

with test_tabs

const with_guess = "Two copies of my notes. I'm on 2.10.1."
const fixed = "Fixed in 2.10.0"
const marked = "Fixed in 2.10.0 | May be back"
const back = "Back after 2.10.0 fix"

test "a stray number doesn't reopen a bug" {
  set_time_limit(120s)
  (text, versions, badges) = each(
    (
      "Two copies of my notes\nBrowser: Firefox\nVersion: 121.0\nApp version: 2.9.1",
      "2.9.1",
      fixed,
    ),
    (
      "Two copies of my notes\n- OS: macOS\n- Browser: chrome\n- Version: 120",
      "120 (guess)",
      marked,
    ),
    ("I haven't updated to 2.10 yet.", "2.10 (guess)", marked),
    ("Fieldnote 2.9.1 makes two copies of my notes. My iPhone is on 17.2.", "17.2 (guess)", marked),
    ("Version: 2.10.1\nVersion: 2.9.1\nTwo copies of my notes", "2.10.1 (guess)", marked),
  )
  tab = open_tab("/")
  add_report(tab, text)
  expect on_card(tab, 18, ".versions") == versions
  merge_cards(tab, 18, 4)
  expect column(tab, "fixed") == "#4" and column(tab, "inbox") == "#17 #16 #15 #14 #12"
  expect on_card(tab, 4, ".badge") == badges
}

test "a stated version reopens a bug at once" {
  tab = open_tab("/")
  add_report(tab, "Version: 2.10.1\nTwo copies of my notes")
  merge_cards(tab, 18, 4)
  expect column(tab, "confirmed") == "#4 #6 #13 #11"
}

test "a guess is shown as one, and marks its bug until it's split off" {
  tab = open_tab("/")
  tab.type("New reports", with_guess)
  expect tab.texts(css(".preview small")) == ["Unsigned · 2.10.1 (guess)"]
  tab.click("Add 1 report")
  compare(tab, 18, 4)
  expect tab.texts(css(".comparison .outcome"))
    == ["#4 stays closed until the version is confirmed: 2.10.1 (guess) would have the 2.10.0 fix."]
  tab.click("Yes, merge them")
  tab.reload()
  expect column(tab, "fixed") == "#4" and on_card(tab, 4, ".badge") == marked
  expect on_card(tab, 4, ".versions") == "2.9.0 – 2.10.1 (guess)"

  open_card(tab, 4)
  expect tab.texts(css(".releases .dot")) == ["#4", "#5", "#18 (guess)"]
  expect tab.texts(css("#report-18 .badge")) == ["Needs confirming"]
  tab.click("Split off #18")
  tab.click("Close")
  expect on_card(tab, 4, ".badge") == fixed
}

// The sheet of #4 is left open, with the guess in #18.
fn open_with_merged_guess() -> BrowserTab {
  tab = open_tab("/")
  add_report(tab, with_guess)
  compare(tab, 18, 4)
  tab.click("Yes, merge them")
  tab
}

test "a guess is confirmed by its button and not by a new reporter, and that's saved and undone" {
  tab = open_with_merged_guess()
  type_correction(tab, 18, "Reporter", "Ana")
  expect tab.texts(css("#report-18 .origin")) == ["Ana · 2.10.1 (guess)"]
  tab.reload()
  expect column(tab, "fixed") == "#4" and on_card(tab, 4, ".badge") == marked

  open_card(tab, 4)
  tab.click("Confirm 2.10.1 for #18")
  expect tab.texts(css("#report-18 .origin")) == ["Ana · 2.10.1"]
  tab.click("Close")
  expect column(tab, "confirmed") == "#4 #6 #13 #11" and on_card(tab, 4, ".badge") == back
  tab.click("Undo")
  expect column(tab, "fixed") == "#4" and on_card(tab, 4, ".badge") == marked
  tab.click("Redo")
  tab.reload()
  expect on_card(tab, 4, ".badge") == back
}

test "a version that's typed over a guess is stated, even if it's the same one" {
  set_time_limit(120s)
  (typed, origin, badges) = each(
    ("2.9.1", "Unsigned · 2.9.1", fixed),
    ("", "Unsigned · no version", fixed),
    ("2.10.1", "Unsigned · 2.10.1", back),
  )
  tab = open_with_merged_guess()
  type_correction(tab, 18, "Version", typed)
  expect tab.texts(css("#report-18 .origin")) == [origin]
  tab.click("Close")
  expect on_card(tab, 4, ".badge") == badges
}

test "saving a reporter doesn't take back the version that another tab gave meanwhile" {
  (tab, other) = (open_with_merged_guess(), open_tab("/"))
  tab.click("Correct #18")
  tab.type("Reporter", "Ana")
  open_card(other, 4)
  type_correction(other, 18, "Version", "2.9.1")
  tab.click("Save")
  expect other.texts(css("#report-18 .origin")) == ["Ana · 2.9.1"]
}

test "saving a version doesn't take back the reporter that another tab gave meanwhile" {
  (tab, other) = (open_with_merged_guess(), open_tab("/"))
  tab.click("Correct #18")
  tab.type("Version", "2.9.1")
  open_card(other, 4)
  type_correction(other, 18, "Reporter", "Ana")
  tab.click("Save")
  expect other.texts(css("#report-18 .origin")) == ["Ana · 2.9.1"]
}

test "a closed bug joins one that came back after a later fix, and is judged by that fix" {
  tab = open_tab("/")
  compare(tab, 6, 3)
  expect tab.texts(css(".comparison .tone-reopens"))
    == ["#3 reopens and joins #6, which is back after the later 2.9.1 fix."]
  tab.click("Yes, merge them")
  expect tab.texts(css("#report-6 .badge")) == ["Before the fix"]
  tab.click("Split off #7")
  tab.click("Close")
  expect column(tab, "fixed") == "#6 #4" and on_card(tab, 6, ".badge") == "Fixed in 2.9.1"
}

test "the example in a form isn't taken for the report's version" {
  set_time_limit(120s)
  (text, versions) = each(
    ("Version: [e.g. 2.10.1]", "no version"),
    ("Version: <!-- e.g. 2.10.1 --> 2.9.1", "2.9.1"),
    ("<!-- Like this:\nApp version: 2.10.1\n-->\nVersion: 2.9.1", "2.9.1"),
  )
  tab = open_tab("/")
  add_report(tab, "Two copies of my notes\n{text}")
  expect on_card(tab, 18, ".versions") == versions
  merge_cards(tab, 18, 4)
  expect on_card(tab, 4, ".badge") == fixed
}

test "a card shows its reporter's error, and not the one in a form's comment" {
  tab = open_tab("/")
  add_report(tab, "<!-- Such as TypeError: x is undefined -->\nIt's stuck\nRangeError: too wide")
  expect on_card(tab, 18, ".error") == "RangeError: too wide"
}

test "another number on a version's line doesn't reopen a bug" {
  set_time_limit(120s)
  (line, badges) = each(
    ("Version: 2.9.1/Chrome 120.0", fixed),
    ("App version: 2.9.1(451) on iPhone 17.2", fixed),
    ("Version: macOS Sonoma 14.2, Fieldnote 2.9.1", marked),
    ("Version: older than 2.10", marked),
    ("App version: Android 2.10.1", marked),
  )
  tab = open_tab("/")
  add_report(tab, "Two copies of my notes\n{line}")
  merge_cards(tab, 18, 4)
  expect on_card(tab, 4, ".badge") == badges
}

test "a finished release reopens a bug that was fixed in it or in its beta" {
  set_time_limit(120s)
  (fix, seen_in) = each(("2.10.0", "2.10.0+4512"), ("2.10-beta", "2.10"))
  tab = open_tab("/")
  in_sheet(tab, 4, () => type_fix(tab, "Change the fix", fix))
  merge_report_with_4(tab, "Version: {seen_in}")
  expect column(tab, "confirmed") == "#4 #6 #13 #11"
  expect on_card(tab, 4, ".badge") == "Back after {fix} fix"
}

test "any other build of the fix's release can't tell" {
  set_time_limit(120s)
  (fix, seen_in) = each(
    ("2.10.0", "2.10.0-rc1"),
    ("2.10.0", "2.10.0-rc1+4512"),
    ("2.10.0", "2.10.0-x64"),
    ("2.10.0+4600", "2.10.0"),
    ("2.10.0+4600", "2.10.0+4512"),
  )
  tab = open_tab("/")
  in_sheet(tab, 4, () => type_fix(tab, "Change the fix", fix))
  merge_report_with_4(tab, "Version: {seen_in}")
  expect column(tab, "fixed") == "#4" and on_card(tab, 4, ".badge") == "Fixed in {fix}"
  open_card(tab, 4)
  expect tab.texts(css("#report-18 .badge")) == ["Can't tell"]
}

test "a fix in a finished release is later than one in its beta" {
  set_time_limit(120s)
  (dropped, target) = each((4, 19), (19, 4))
  tab = open_tab("/")
  merge_report_with_4(tab, "Version: 2.10.0-beta")
  add_report(tab, "Version: 2.9.0\nNotes double up")
  in_sheet(tab, 19, () => type_fix(tab, "Fixed", "2.10.0-beta"))
  merge_cards(tab, dropped, target)
  expect column(tab, "fixed") == "#4" and on_card(tab, 4, ".badge") == fixed
}

const back_after_6 = "Back after 2.9.1 fix"

fn merge_either_way(tab: BrowserTab, id: Int, other_id: Int, is_reversed: Bool) {
  if is_reversed { merge_cards(tab, other_id, id) } else { merge_cards(tab, id, other_id) }
}

test "a card in Fixing takes on a warning, until the card that brought it is split off" {
  set_time_limit(120s)
  tab = open_tab("/")
  merge_either_way(tab, 6, 8, each(false, true))
  expect column(tab, "fixing") == "#8" and on_card(tab, 8, ".badge") == back_after_6
  tab.reload()
  expect column(tab, "fixing") == "#8" and on_card(tab, 8, ".badge") == back_after_6
  click_in_sheet(tab, 8, "Confirmed")
  expect on_card(tab, 8, ".badge") == back_after_6

  click_in_sheet(tab, 8, "Split off #6")
  expect column(tab, "confirmed") == "#8 #6 #13 #11" and on_card(tab, 8, ".badge") == ""
  expect on_card(tab, 6, ".badge") == back_after_6
  expect on_card(tab, 6, ".headcount") == "2 reporters in 2 reports"
}

test "a card stays in Fixing when it reopens a closed one, and a typed fix replaces that one's" {
  set_time_limit(120s)
  is_reversed = each(false, true)
  tab = open_tab("/")
  click_in_sheet(tab, 6, "Fixing")
  merge_either_way(tab, 6, 3, is_reversed)
  expect column(tab, "fixing") == "#6 #8"
  expect on_card(tab, 6, ".badge") == back_after_6
  click_in_sheet(tab, 6, "Split off #3")
  expect column(tab, "verified") == "#1 #3" and on_card(tab, 3, ".badge") == "Fixed in 2.8.0"

  if is_reversed { compare(tab, 8, 4) } else { compare(tab, 4, 8) }
  expect tab.texts(css(".comparison .tone-reopens"))
    == ["#4 reopens and joins #8 in Fixing: 2.10.0 already has the 2.10.0 fix."]
  tab.click("Yes, merge them")
  tab.click("Close")
  expect column(tab, "fixing") == "#8 #6" and on_card(tab, 8, ".badge") == back

  in_sheet(tab, 8, () => type_fix(tab, "Fixed", "2.11"))
  click_in_sheet(tab, 8, "Split off #4")
  expect column(tab, "fixed") == "#8 #4"
  expect on_card(tab, 8, ".badge") == "Fixed in 2.11" and on_card(tab, 4, ".badge") == fixed
}

test "a card in Fixing takes on a doubt, unless the fix holds and closes it" {
  set_time_limit(180s)
  (is_moved, is_reversed) = (each(true, false), each(false, true))
  tab = open_with_merged_guess()
  if is_moved { tab.click(role(:button, "Confirmed")) }
  tab.click("Close")
  add_report(tab, "Version: 2.9.0\nNotes double up")
  click_in_sheet(tab, 19, "Fixing")
  merge_either_way(tab, 19, 4, is_reversed)
  if is_moved {
    expect column(tab, "fixing") == "#19 #8" and on_card(tab, 19, ".badge") == "May be back"
    click_in_sheet(tab, 19, "Confirm 2.10.1 for #18")
    expect column(tab, "fixing") == "#19 #8" and on_card(tab, 19, ".badge") == back
  } else {
    expect column(tab, "fixing") == "#8" and column(tab, "fixed") == "#4"
    expect on_card(tab, 4, ".badge") == marked
  }
}

test "a closed bug that's reopened joins one that may be back after a later fix" {
  tab = open_with_merged_guess()
  tab.click(role(:button, "Inbox"))
  tab.click("Close")
  compare(tab, 3, 4)
  expect tab.texts(css(".comparison .tone-reopens"))
    == ["#3 reopens and joins #4, which may be back after the later 2.10.0 fix."]
  tab.click("Yes, merge them")
  tab.click("Close")
  expect column(tab, "inbox").starts_with("#4 ") and on_card(tab, 4, ".badge") == "May be back"
}

test "the answer under a form's heading or bold label is its version" {
  set_time_limit(120s)
  (text, versions, badges) = each(
    ("### What happened?\n\nNotes double up\n\n### Version\n\n2.10.1", "2.10.1", back),
    ("Notes double up\n**App version**\n2.10.1", "2.10.1", back),
    (
      "### What happened?\n\nNotes double up\n\n### OS\n\nmacOS\n\n### Version\n\n14.2",
      "14.2 (guess)",
      marked,
    ),
    (
      "### What happened?\n\nNotes double up. I'm on 2.10.1.\n\n### Version\n\n_No response_",
      "2.10.1 (guess)",
      marked,
    ),
  )
  tab = open_tab("/")
  add_report(tab, text)
  expect on_card(tab, 18, ".versions") == versions and on_card(tab, 18, "h3").starts_with("Notes")
  merge_cards(tab, 18, 4)
  expect on_card(tab, 4, ".badge") == badges
}

fn passed_on(prefix: Str, sender: Str) -> Text {
  "From: Help Desk <help@example.com>\nSubject: {prefix} Export hangs\n-----Original Message-----\nFrom: {sender}\nExport hangs"
}

test "a forwarded mail counts as its writer's, and a reply doesn't" {
  (first, second, headcount, initials) = each(
    ("Fwd:", "FW:", "2 reporters in 2 reports", "ML | JW"),
    ("RE:", "RE:", "1 reporter in 2 reports", "HD"),
  )
  tab = open_tab("/")
  add_report(tab, passed_on(first, "Mara Lindqvist <mara@example.com>"))
  add_report(tab, passed_on(second, "Jonas Weber <jonas@example.com>"))
  merge_cards(tab, 19, 18)
  expect on_card(tab, 18, ".headcount") == headcount
  expect on_card(tab, 18, ".people [title]") == initials
}

// #4 may be back, and has five releases on its line.
fn open_with_five_releases() -> BrowserTab {
  tab = open_tab("/")
  tab.click("Merge #16 with #4")
  add_report(tab, with_guess)
  merge_cards(tab, 18, 4)
  tab
}

test "the top bar counts the bugs that may be back, until they have come back" {
  tab = open_with_five_releases()
  expect tab.texts(css(".totals")) == ["18 reports on 11 cards · 1 came back · 1 may be back"]
  click_in_sheet(tab, 4, "Confirm 2.10.1 for #18")
  expect tab.texts(css(".totals")) == ["18 reports on 11 cards · 2 came back"]
}

test "a card that may be back opens with its Confirm button and its newest release in view" {
  (width, height) = each((1440, 900), (390, 800))
  tab = open_with_five_releases()
  tab.resize(width, height)
  open_card(tab, 4)
  wait(1s)
  expect is_inside(tab, "Confirm 2.10.1 for #18", css("dialog"))
  expect is_inside(tab, css(".release", text: "2.10.1"), css(".release-line"))
  expect is_inside(tab, css(".release-line"), css("dialog"))
}
