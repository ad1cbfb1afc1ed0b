// Follows mails that quote one of ours from the inbox onto the sample's cards.
import json
import test_tabs { BrowserTab, css, open_tab }
import ../helpers {
  came_back, click_in_sheet, column, compare, found_by, group_button, in_sheet, may_be_back,
  merge_cards, on_card, open_card, open_file, open_with, still_fixed,
}
import ../reading/signatures { read_signature }
import ../rules/card { Report }
import ../rules/version { Version }
import ../sample { sample_board }

with test_tabs

const on = "On Thu, 7 Jan 2027 at 10:12, Fieldnote Support <help@fieldnote.example> wrote:"
const ask = `We fixed "Sync makes a second copy of notes edited offline" in version 2.10.0. If you still see it, please tell us exactly which version you have.`

const old_version = "From: kim@example.com\nSubject: Re: Your report\nI'm on 2.9.4.\n{on}\n> {ask}"
const thanks = old_version.replace("I'm on 2.9.4.", "Thanks, I'll look.")
const headless = "Still doubling\n-----Original Message-----\nFrom: help@fieldnote.example\nVersion: 2.10.1\nSubject: Your report\n{ask}"

const written_below =
  "From: jonas@example.com\n{on.replace(" <", "\n<")}\n> {ask}\nVersion: 2.10.1\nStill doubling"

const unmarked = "From: lee@example.com\nI'm on 2.9.4.\n{on}\n{ask}"

// What a card's sheet shows of a report, and any note of a cut. A tab gives a line break as a
// space.
fn shown(tab: BrowserTab, card_id: Int, id: Int) -> Text {
  var parts = List<Text>()
  in_sheet(tab, card_id, () => parts = tab.texts(css("#report-{id} :is(pre, .cut)")))
  parts.join(" | ")
}

fn in_one_line(text: Str) -> Text { text.replace("\n", " ") }

test "a new mail has only its own reporter, title and version, and looks like the bug it quotes" {
  (text, title, origin) = each(
    (old_version, "Re: Your report", "kim@example.com · 2.9.4 (guess)"),
    (thanks, "Re: Your report", "kim@example.com · no version"),
    (headless, "Still doubling", "Unsigned · no version"),
    (written_below, "Still doubling", "jonas@example.com · 2.10.1"),
    (unmarked, "I'm on 2.9.4.", "lee@example.com · 2.9.4 (guess)"),
  )
  tab = open_with([text])
  expect on_card(tab, 18, "h3") == title and on_card(tab, 18, ".lookalike b") == "#4"
  expect shown(tab, 18, 18) == in_one_line(text)
  open_card(tab, 18)
  expect tab.texts(css("#report-18 .origin")) == [origin]
}

test "a merged mail is cut, also after a reload, and is owed the reply for its own version" {
  (text, said, owed) = each(
    (
      old_version,
      "I'm on 2.9.4.",
      "Please update: jonas@example.com, aiko@example.org, kim@example.com",
    ),
    (thanks, "Thanks, I'll look.", "Which version?: kim@example.com"),
  )
  tab = open_with([text])
  tab.click("Merge #18 with #4")
  for _ in 0..2 {
    expect shown(tab, 4, 18)
      == "From: kim@example.com Subject: Re: Your report {said} | Quoted mail cut"
    tab.reload()
  }

  expect column(tab, "fixed") == "#4" and on_card(tab, 4, ".badge") == still_fixed
  (kind, addresses) = owed.cut_text(": ")
  open_card(tab, 4)
  tab.press_in(group_button("{kind} on #4", "Copy addresses"), "enter")
  expect tab.copied() == addresses
}

test "a mail without its headers isn't ours, and its quoted version reopens nothing" {
  tab = open_with([headless])
  tab.click("Merge #18 with #4")
  expect shown(tab, 4, 18) == "Still doubling | Quoted mail cut"
  expect column(tab, "fixed") == "#4" and on_card(tab, 4, ".badge") == still_fixed
  expect on_card(tab, 4, ".headcount") == "2 reporters in 3 reports"
  expect on_card(tab, 4, ".owed") == "2 replies owed"
}

test "what's written below the quoted mail stays, and can reopen the bug" {
  tab = open_with([written_below])
  tab.click("Merge #18 with #4")
  expect on_card(tab, 4, ".badge") == came_back
  expect shown(tab, 4, 18)
    == "From: jonas@example.com Version: 2.10.1 Still doubling | Quoted mail cut"
}

test "a forward, a report that's all quotation and a quoted log are read and shown whole" {
  original = "-----Original Message-----\nFrom: lee@example.com\nVersion: 2.9.4\nNotes double up"
  texts: List<Text> = [
    "From: desk@example.com\nSubject: Fwd: Notes double up\n{original}",
    original,
    "From: lee@example.com\nVersion: 2.9.4\nOn Monday the log wrote:\n> revision 12 is behind",
  ]
  tab = open_with(texts.map(text => text[..]))
  for at, text in texts {
    merge_cards(tab, 18 + at, 4)
    expect shown(tab, 4, 18 + at) == in_one_line(text)
    in_sheet(tab, 4, () => {
      expect tab.texts(css("#report-{18 + at} .origin")) == ["lee@example.com · 2.9.4"]
    })
  }
}

test "an On … wrote: with no time is neither a title nor cut" {
  text = "On Monday Bo wrote:\nSidebar forgets its width"
  tab = open_with([text])
  expect on_card(tab, 18, "h3") == "Sidebar forgets its width"
  expect on_card(tab, 18, ".lookalike b") == "#12"
  tab.click("Merge #18 with #12")
  expect shown(tab, 12, 18) == in_one_line(text)
}

test "two mails that are merged with each other are both cut, in a comparison too" {
  (dropped, target) = each((18, 19), (19, 18))
  tab = open_with([old_version, unmarked])
  compare(tab, target, 4)
  expect tab.has_text(css(".comparison"), "Fieldnote") and tab.count(css(".cut")) == 0
  tab.click("Decide later")
  tab.click("Close")

  merge_cards(tab, dropped, target)
  kim = "From: kim@example.com Subject: Re: Your report I'm on 2.9.4. | Quoted mail cut"
  lee = "From: lee@example.com I'm on 2.9.4. | Quoted mail cut"
  expect shown(tab, target, 18) == kim and shown(tab, target, 19) == lee
  compare(tab, target, 4)
  side = tab.texts(css(".comparison .stage-inbox :is(pre, .cut)"))
  expect side.join(" | ") == if target == 18 { kim } else { lee }
}

test "separating gives back each mail whole, also from a board that was saved while it was cut" {
  tab = open_with([old_version, unmarked])
  merge_cards(tab, 19, 18)
  match each("Undo", "Split off #19", "Separate all") {
    "Undo" => tab.click("Undo")
    button => {
      tab.reload()
      click_in_sheet(tab, 18, button)
    }
  }

  expect shown(tab, 18, 18) == in_one_line(old_version)
  expect shown(tab, 19, 19) == in_one_line(unmarked)
}

test "a card that was merged earlier is cut, and keeps what was read from its quoted mail" {
  var earlier = sample_board()
  (reporter, guessed) = (read_signature("kim@example.com"), Version.parse("2.10.0"))
  earlier.add(Report { id: 0, text: thanks, reporter, guessed }, "Re: Your report")
  earlier.merge(18, 4)
  tab = open_tab("/")
  open_file(tab, json.encode(earlier).bytes)

  expect shown(tab, 4, 18)
    == "From: kim@example.com Subject: Re: Your report Thanks, I'll look. | Quoted mail cut"
  expect on_card(tab, 4, ".badge") == may_be_back
  open_card(tab, 4)
  expect tab.texts(css("#report-18 .origin")) == ["kim@example.com · 2.10.0 (guess)"]
}

test "a search finds quoted mail only while its report is alone on a card" {
  tab = open_with([unmarked])
  expect found_by(tab, "Fieldnote") == "#18"
  tab.click("Merge #18 with #4")
  expect found_by(tab, "Fieldnote") == "" and found_by(tab, "lee I'm") == "#4"
  click_in_sheet(tab, 4, "Split off #18")
  expect found_by(tab, "Fieldnote") == "#18"
}

test "what's cut isn't a card's error, or a reason to suggest it" {
  tab = open_with(["Any news?\n{on}\n> You saw SyncConflictError: revision 7 is behind remote"])
  expect on_card(tab, 18, ".error") == "SyncConflictError: revision 7 is behind remote"
  expect on_card(tab, 18, ".same-error") == "same error"
  merge_cards(tab, 18, 12)
  expect on_card(tab, 12, ".error") == "" and on_card(tab, 12, ".suggestion") == ""
  open_card(tab, 12)
  expect not tab.has_text(css("dialog"), "SyncConflictError")
}

test "a new mail looks like the bug that it quotes, and not like an earlier mail's card" {
  about_sign_in = unmarked.replace(
    "Sync makes a second copy of notes edited offline",
    "Sign-in loops back to the welcome screen",
  )
  tab = open_with([old_version, about_sign_in])
  merge_cards(tab, 18, 4)
  expect on_card(tab, 19, ".lookalike b") == "#3"
}
