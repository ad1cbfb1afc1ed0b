// Follows reporters' answers, which quote our mail, from the inbox onto the sample's cards.
import test_tabs { BrowserTab, css, open_tab }
import ./helpers { on_card }

with test_tabs

const on = "On Thu, 7 Jan 2027 at 10:12, Fieldnote Support <help@fieldnote.example> wrote:"
const ask = `We fixed "Sync makes a second copy of notes edited offline" in version 2.10.0. If you still see it, please tell us exactly which version you have.`

const old_version = "From: kim@example.com\nSubject: Re: Your report\nI'm on 2.9.4.\n{on}\n> {ask}"
const thanks = old_version.replace("I'm on 2.9.4.", "Thanks, I'll look.")
const headless = "Still doubling\n-----Original Message-----\nFrom: help@fieldnote.example\nVersion: 2.10.1\nSubject: Your report\n{ask}"

const written_below =
  "From: jonas@example.com\n{on.replace(" <", "\n<")}\n> {ask}\nVersion: 2.10.1\nStill doubling"

const unmarked = "From: lee@example.com\nI'm on 2.9.4.\n{on}\n{ask}"

fn open_with(texts: [Str]) -> BrowserTab {
  tab = open_tab("/")
  for text in texts {
    tab.paste("New reports", text)
    tab.click("Add 1 report")
  }

  tab
}

test "a new answer has only its own reporter, title and version, and looks like the bug it quotes" {
  (text, title, origin) = each(
    (old_version, "Re: Your report", "kim@example.com · 2.9.4 (guess)"),
    (thanks, "Re: Your report", "kim@example.com · no version"),
    (headless, "Still doubling", "Unsigned · no version"),
    (written_below, "Still doubling", "jonas@example.com · 2.10.1"),
    (unmarked, "I'm on 2.9.4.", "lee@example.com · 2.9.4 (guess)"),
  )
  tab = open_with([text])
  expect on_card(tab, 18, "h3") == title and on_card(tab, 18, ".lookalike b") == "#4"
  helpers.open_card(tab, 18)
  expect tab.texts(css("#report-18 .origin")) == [origin]
}
