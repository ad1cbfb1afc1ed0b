// Follows the replies that are owed through merges, splits, moves and corrections on the sample.
import json
import test_tabs { BrowserTab, css, open_tab, role }
import ../helpers {
  add_report, click_in_sheet, column, download_board, group_button, in_reply_list, in_sheet,
  jonas_and_aiko, merge_cards, on_card, open_file, owed, total_owed, type_correction, type_fix,
}
import ../sample { sample_board }

with test_tabs

fn press_in_list(tab: BrowserTab, group: Str, label: Str) {
  in_reply_list(tab, () => tab.press_in(group_button(group, label), "enter"))
}

fn message(tab: BrowserTab, group: Str) -> Text {
  press_in_list(tab, group, "Copy message")
  tab.copied() else ""
}

fn mark(tab: BrowserTab, group: Str) { press_in_list(tab, group, "Mark as sent") }

fn open_cleared() -> BrowserTab {
  tab = open_tab("/")
  in_reply_list(tab, () => tab.click("Mark all as sent"))
  tab
}

test "the sample owes six replies, and a marking is undone, saved and downloaded" {
  set_time_limit(120s)
  tab = open_tab("/")
  expect owed(tab) == [
    "Please update on #1: mara@example.com, tomas@example.org",
    "Please update on #3: priya@example.net",
    "Please update on #4: {jonas_and_aiko}",
    "Not fixed on #6: hana@example.com",
  ]
  expect message(tab, "Please update on #4")
    == `We fixed "Sync makes a second copy of notes edited offline" in version 2.10.0. Please update to that version or a later one.`
  expect total_owed(tab) == "6 replies owed"

  mark(tab, "Please update on #4")
  expect total_owed(tab) == "4 replies owed"
  tab.click("Undo")
  expect total_owed(tab) == "6 replies owed"
  tab.click("Redo")
  expect total_owed(tab) == "4 replies owed"
  tab.reload()
  expect total_owed(tab) == "4 replies owed"

  other = open_tab("/", browser: "laptop")
  open_file(other, download_board(tab))
  expect total_owed(other) == "4 replies owed"
}

test "a board from before there were replies opens with nothing sent" {
  set_time_limit(120s)
  earlier = json.encode(sample_board()).replace(`,"sent":[]`, "")
  expect not earlier.contains(`"sent"`)
  tab = open_cleared()
  if each("saved", "downloaded") == "saved" {
    tab.store(:unsent, "board", earlier)
    tab.reload()
  } else {
    open_file(tab, earlier.bytes)
  }

  expect total_owed(tab) == "6 replies owed" and not tab.is_visible("Download its text")
}

test "nobody is owed the same reply again, until the fix is another" {
  set_time_limit(120s)
  tab = open_cleared()
  merge_cards(tab, 16, 4)
  expect owed(tab) == ["Please update on #4: owen@example.org"]
  mark(tab, "Please update on #4")
  add_report(tab, "From: JONAS@example.com\nVersion: 2.9.4\nStill doubling")
  merge_cards(tab, 18, 4)
  expect owed(tab) == []

  in_sheet(tab, 4, () => {
    expect tab.texts(css("#report-18 .sent")) == ["Sent: Please update (2.10.0)"]
    tab.click("Rename")
    tab.type("Title", "Conflicted copies")
    tab.click("Save the title")
    expect total_owed(tab) == "0 replies owed"
    tab.click(role(:button, "Verified"))
  })

  expect owed(tab) == []
  in_sheet(tab, 4, () => type_fix(tab, "Change the fix", "2.10", stage: :verified))
  expect owed(tab) == []
  in_sheet(tab, 4, () => type_fix(tab, "Change the fix", "2.10.2", stage: :verified))
  expect owed(tab) == ["Please update on #4: {jonas_and_aiko}, owen@example.org"]
  expect message(tab, "Please update on #4")
    .starts_with(`We fixed "Conflicted copies" in version 2.10.2.`)
}

test "those whose version is in doubt are asked for it, and all are told when the bug is back" {
  set_time_limit(120s)
  tab = open_cleared()
  for at, text in [
    "From: kim@example.com\nNotes double up",
    "From: lee@example.com\nNotes double up. I'm on 2.10.1.",
    "From: Aiko Tanaka\nVersion: 2.10.0-rc1\nNotes double up",
    "From: Bo Chen\nVersion: 2.9.0\nNotes double up",
    "From: jonas@example.com\nAny news?",
  ] {
    add_report(tab, text)
    merge_cards(tab, 18 + at, 4)
  }

  expect column(tab, "fixed") == "#4"
  expect on_card(tab, 4, ".facts :is(.badge, .owed)")
    == "Fixed in 2.10.0 | May be back | 3 replies owed"
  expect owed(tab) == ["Which version? on #4: aiko@example.org, kim@example.com, lee@example.com"]
  in_sheet(tab, 4, () => {
    tab.click("Mark as sent")
    expect tab.texts(css(".unreachable > *")) == ["No address", "Bo Chen"]
    expect tab.texts(css("#report-20 .sent")) == ["Sent: Which version? (2.10.0)"]
  })

  in_sheet(tab, 4, () => type_correction(tab, 18, "Version", "2.9.2"))
  expect owed(tab) == ["Please update on #4: kim@example.com"]
  in_sheet(tab, 4, () => {
    tab.click("Confirm 2.10.1 for #19")
    expect tab.count(css(".unreachable")) == 0
  })

  expect owed(tab) == ["Not fixed on #4: {jonas_and_aiko}, kim@example.com, lee@example.com"]
}

test "once people have heard that a bug is back, closing it again owes them a reply" {
  set_time_limit(120s)
  tab = open_cleared()
  merge_cards(tab, 17, 1)
  expect owed(tab) == ["Not fixed on #1: mara@example.com, tomas@example.org, ines@example.net"]
  expect message(tab, "Not fixed on #1")
    == `"Pasted screenshots vanish from the note" isn't fixed after all. We'll write again when it is.`
  click_in_sheet(tab, 1, "Split off #17")
  expect owed(tab) == []

  merge_cards(tab, 17, 1)
  mark(tab, "Not fixed on #1")
  click_in_sheet(tab, 1, "Split off #17")
  expect owed(tab) == ["Please update on #1: mara@example.com, tomas@example.org"]
  expect message(tab, "Please update on #1").contains("in version 2.9.0.")
  in_sheet(tab, 17, () => expect tab.texts(css(".sent")) == ["Sent: Not fixed"])
}

test "a note goes with a report that's split off" {
  set_time_limit(120s)
  tab = open_cleared()
  click_in_sheet(tab, 4, "Split off #5")
  expect column(tab, "inbox").ends_with(" #5")
    and owed(tab) == ["Not fixed on #5: aiko@example.org"]
  expect message(tab, "Not fixed on #5").starts_with(`"Conflicted copies after flight mode" isn't`)
  merge_cards(tab, 5, 4)
  expect owed(tab) == []
  click_in_sheet(tab, 4, "Fixing")
  expect owed(tab) == ["Not fixed on #4: {jonas_and_aiko}"]
}

test "a reply is noted on each of a person's reports, and judged anew on the card that each ends on" {
  set_time_limit(120s)
  (dropped, target) = each((3, 8), (8, 3))
  tab = open_cleared()
  merge_cards(tab, dropped, target)
  expect column(tab, "fixing") == "#8" and on_card(tab, 8, ".badge") == "Back after 2.8.0 fix"
  expect owed(tab) == ["Not fixed on #8: priya@example.net, luca@example.org"]
  mark(tab, "Not fixed on #8")
  in_sheet(tab, 8, () => type_fix(tab, "Fixed", "2.11"))
  expect owed(tab) == ["Please update on #8: priya@example.net, luca@example.org"]
  expect message(tab, "Please update on #8").contains("in version 2.11.")
  mark(tab, "Please update on #8")
  click_in_sheet(tab, 8, "Split off #3")
  expect owed(tab) == ["Please update on #3: priya@example.net"]
  expect message(tab, "Please update on #3").contains("in version 2.8.0.")
}

test "a corrected address is owed the reply again, unless only its case is new" {
  set_time_limit(120s)
  tab = open_cleared()
  in_sheet(tab, 4, () => type_correction(tab, 5, "Reporter", "A. Tanaka <AIKO@example.org>"))
  expect owed(tab) == []
  in_sheet(tab, 4, () => type_correction(tab, 5, "Reporter", "Aiko Tanaka <aiko@example.com>"))
  expect owed(tab) == ["Please update on #4: aiko@example.com"]
}

test "a tab that has fallen behind marks only those whom it shows" {
  tab = open_tab("/")
  var newer = sample_board()
  newer.merge(16, 4)
  tab.store(:unsent, "board", json.encode(newer), is_heard: false)
  expect total_owed(tab) == "6 replies owed"
  in_reply_list(tab, () => tab.click("Mark all as sent"))
  expect owed(tab) == ["Please update on #4: owen@example.org"]
}
