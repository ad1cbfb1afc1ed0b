import json
import test_tabs { BrowserTab, css, open_tab, role, wait }
import ../copying { Copying }
import ../helpers { is_inside, on_card, open_card }
import ../reading/pasted { read_report }
import ../sample { sample_board }

with test_tabs

const sync_fixed = `We fixed "Sync makes a second copy of notes edited offline" in version 2.10.0.`

test "a card's sheet copies a group's addresses and message, and only marking settles it" {
  tab = open_tab("/")
  expect [1, 3, 4, 6, 8].map(id => on_card(tab, id, ".owed"))
    == ["2 replies owed", "1 reply owed", "2 replies owed", "1 reply owed", ""]

  open_card(tab, 4)
  expect tab.has_text(css(".replies"), "in Bcc")
  tab.click("Copy addresses")
  expect tab.copied() == "jonas@example.com, aiko@example.org"
  tab.click("Copy message")
  expect tab.copied() == "{sync_fixed} Please update to that version or a later one."
  expect tab.texts(css(".replies h3")) == ["2 replies owed"] and tab.count(css(".sent")) == 0

  tab.click("Mark as sent")
  expect tab.count(css(".replies")) == 0
  expect tab.texts(css(".sent")) == ["Sent: Please update (2.10.0)", "Sent: Please update (2.10.0)"]
  tab.press("escape")
  expect on_card(tab, 4, ".owed") == ""
  tab.click("Undo")
  expect on_card(tab, 4, ".owed") == "2 replies owed" and tab.is_disabled("Undo")
}

type RefusingClipboard {}

RefusingClipboard is Copying {
  fn write(self, _text: Str) -> Copying.write { :refused }
}

test "the page says so if it can't copy" with Copying = RefusingClipboard {} {
  tab = open_tab("/")
  open_card(tab, 4)
  tab.click(each("Copy addresses", "Copy message"))
  expect tab.is_visible("The browser wouldn't copy that. Select the text and copy it by hand.")
  expect tab.texts(css(".replies h3")) == ["2 replies owed"]
}

// Opens the sample, with 40 more people and then `others` merged with #4.
fn open_crowded(width: Int, height: Int, others: [Str]) -> BrowserTab {
  var bugs = sample_board()
  texts = List.filled_by(40, n => "From: user{n}@example.com\nVersion: 2.9.4\nNotes double up")
  for text in texts + others.map(it => "{it}") {
    id = bugs.add(read_report(text), "Notes double up")
    bugs.merge(id, 4)
  }

  tab = open_tab("/")
  tab.resize(width, height)
  tab.store(:unsent, "board", json.encode(bugs))
  open_card(tab, 4)
  wait(1s)
  tab
}

test "a card with 42 people opens with its addresses in view" {
  set_time_limit(120s)
  (width, height) = each((1440, 900), (390, 800))
  tab = open_crowded(width, height, [])
  expect is_inside(tab, "Copy addresses", css("dialog"))
  tab.click("Copy addresses")
  expect tab.copied()
    == (
      ["jonas@example.com", "aiko@example.org"] + List.filled_by(40, n => "user{n}@example.com")
    ).join(", ")
}

test "a crowded card that may be back opens on what needs confirming, a press from its replies" {
  set_time_limit(120s)
  (width, height) = each((1440, 900), (390, 800))
  tab = open_crowded(width, height, ["From: lee@example.com\nNotes double up. I'm on 2.10.1."])
  expect is_inside(tab, "Confirm 2.10.1 for #58", css("dialog"))
  expect is_inside(tab, "Go to the 43 replies owed", css("dialog"))
  tab.click("Go to the 43 replies owed")
  wait(1s)
  for group in ["Please update on #4", "Which version? on #4"] {
    expect is_inside(tab, role(:group, group), css("dialog"))
  }
}
