import json
import test_tabs { css, open_tab, role, wait }
import ../helpers { add_report, column, is_inside, on_card, open_card, open_with_five_releases }
import ../reading/pasted { read_report }
import ../rules/board { Board }
import ../rules/version { Version }

with test_tabs

test "a click opens a card, with each of its reports judged against the fix" {
  tab = open_tab("/")
  tab.click(css("#card-6 .summary"))
  expect tab.texts(css("dialog .origin")) == ["Dele Okafor · 2.8.2", "Hana Novak · 2.10.0"]
  expect tab.texts(css("article .badge")) == ["Before the fix", "Despite the fix"]
}

test "splitting off the report that reopened a bug puts the bug back, even after a reload" {
  tab = open_tab("/")
  tab.click("Merge #17 with #1")
  tab.reload()
  open_card(tab, 1)
  tab.click("Split off #17")
  tab.click("Close")
  expect column(tab, "verified") == "#1 #3" and column(tab, "inbox") == "#17 #16 #15 #14 #12"
  expect on_card(tab, 1, ".headcount") == "2 reporters in 2 reports"
}

test "separating a card gives back each report, with its title and its text" {
  text = "  <b>PDF</b> export crashes 💥\n\n\ton a table  \n"
  tab = open_tab("/")
  add_report(tab, text)
  tab.click("Merge #18 with #8")
  open_card(tab, 8)
  tab.click("Separate all")
  tab.click("Close")
  expect column(tab, "inbox") == "#18 #17 #16 #15 #14 #12 #10 #9" and column(tab, "fixing") == "#8"
  expect on_card(tab, 9, "h3") == "White screen when I save as PDF"

  // `texts` tidies the spacing, so the exact text is read from what's saved.
  open_card(tab, 18)
  expect tab.texts(css("dialog pre")) == ["<b>PDF</b> export crashes 💥 on a table"]
  expect json.decode<Board>(tab.stored(:unsent, "board") else "").entries.get(18)?.report.text
    == text
}

test "a card is renamed, moved and given another fix from its sheet" {
  tab = open_tab("/")
  open_card(tab, 4)
  tab.click("Rename")
  tab.type("Title", " ")
  expect tab.is_disabled("Save the title")
  tab.type("Title", "Conflicted copies")
  tab.click("Save the title")
  tab.click(role(:button, "Verified"))
  tab.click("Change the fix")
  expect tab.value("Fixed in") == "2.10.0"
  tab.type("Fixed in", "2.9.3")
  tab.click("Mark as verified")
  tab.click("Close")
  expect on_card(tab, 4, "h3") == "Conflicted copies"
  expect on_card(tab, 16, ".outcome") == "#4 reopens: 2.9.4 already has the 2.9.3 fix."
}

test "a deleted card comes back with Undo, and its sheet doesn't" {
  tab = open_tab("/")
  open_card(tab, 8)
  tab.click("Delete this card")
  expect tab.texts(css(".totals")) == ["14 reports on 11 cards · 1 came back"]
  tab.click("Undo that")
  expect column(tab, "fixing") == "#8" and tab.count(css("dialog")) == 0
}

test "a card that may be back opens with its Confirm button and its newest release in view" {
  (width, height) = each((1440, 900), (390, 800))
  tab = open_with_five_releases()
  tab.resize(width, height)
  open_card(tab, 4)
  wait(1s)
  expect is_inside(tab, "Confirm 2.10.1 for #18", css("dialog"))
  expect is_inside(tab, css(".release", text: "2.10.1"), css(".release-line"))
  expect is_inside(tab, css(".release-line"), css("dialog"))
}

// #1 is fixed in 3.0, and has long reports from `releases` older versions, and then a guess of 3.1.
fn crowded_board(releases: Int, reports_each: Int) -> Board {
  var bugs = Board()
  for at in 0..releases * reports_each {
    bugs.add(read_report("Version: 2.{at % releases}\n{"It hangs\n".repeat(12)}"), "It hangs")
  }

  bugs.add(read_report("I'm on 3.1\n{"It hangs\n".repeat(80)}"), "It hangs")
  bugs.move(1, :fixed, fix: Version.parse("3.0"))
  for id in 2..=bugs.entries.size { bugs.merge(id, 1) }
  bugs
}

test "however many reports a card has, it opens on what needs confirming and its newest release" {
  set_time_limit(180s)
  (width, height) = each((1440, 900), (390, 800), (800, 390))
  tab = open_tab("/")
  tab.resize(width, height)
  for (releases, reports_each) in [(1, 1), (15, 1), (5, 30)] {
    tab.store(:unsent, "board", json.encode(crowded_board(releases, reports_each)))
    open_card(tab, 1)
    wait(1s)
    newest = css(".release", text: "3.1")
    expect is_inside(tab, "Confirm 3.1 for #{releases * reports_each + 1}", css("dialog"))
    expect is_inside(tab, newest, css("dialog")) and is_inside(tab, newest, css(".release-line"))
    tab.press("escape")
  }
}
