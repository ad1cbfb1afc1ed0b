import test_tabs { BrowserTab, css, open_tab }
import ../helpers { add_report, add_reports, column, in_sheet, on_card, open_card, open_with }

with test_tabs

const sync_error = "SyncConflictError: revision 5 is behind remote"

test "a suggestion gives its card and its reasons" {
  tab = open_tab("/")
  expect on_card(tab, 14, ".lookalike") == "Looks like #13 Code blocks are unreadable in dark mode"
  expect on_card(tab, 14, ".reasons > *") == "dark | theme | blocks"
  expect on_card(tab, 15, ".same-error") == "same error"
  expect on_card(tab, 12, ".lookalike") == ""
}

test "a report from after the fix reopens its bug, as forecast" {
  tab = open_tab("/")
  expect on_card(tab, 17, ".outcome") == "#1 reopens: 2.10.1 already has the 2.9.0 fix."
  tab.click("Merge #17 with #1")
  expect column(tab, "confirmed") == "#1 #6 #13 #11" and column(tab, "verified") == "#3"
  expect on_card(tab, 1, ".facts .badge") == "Back after 2.9.0 fix"
  expect tab.texts(css(".totals")) == ["17 reports on 11 cards · 2 came back"]
}

test "a report that may be from before the fix leaves its bug fixed, as forecast" {
  (seen_in, reason) = each(
    ("2.9.9", "2.9.9 is older than the 2.10.0 fix."),
    ("2.10-beta", "2.10-beta may not have the 2.10.0 fix."),
    ("latest", "#18 gives no version, so ask for one."),
  )
  tab = open_tab("/")
  tab.click("Merge #16 with #4")
  add_report(tab, "Version: {seen_in}\n{sync_error}")
  expect on_card(tab, 18, ".outcome") == "#4 stays fixed: {reason}"
  tab.click("Merge #18 with #4")
  expect column(tab, "fixed") == "#4"
  expect on_card(tab, 4, ".headcount") == "3 reporters in 4 reports"
}

test "someone who writes again is counted once" {
  tab = open_tab("/")
  add_report(tab, "From: sam whitfield\nSearch still misses accents")
  expect on_card(tab, 18, ".outcome")
    == "#18 joins #11 in Confirmed. Whoever reported both counts once."
  tab.click("Merge #18 with #11")
  expect on_card(tab, 11, ".headcount") == "1 reporter in 2 reports"
}

test "a suggestion that's turned down doesn't come back" {
  tab = open_tab("/")
  tab.click("Not the same: #14 and #13")
  tab.reload()
  expect on_card(tab, 14, ".lookalike") == "" and on_card(tab, 14, ".headcount") == "Unsigned"
}

test "a double click merges one card, and not the one that takes its place" {
  tab = open_tab("/")
  tab.resize(1440, 900)
  tab.double_click("Merge #17 with #1")
  expect column(tab, "inbox") == "#16 #15 #14 #12"
}

test "of a card's several reports, the forecast quotes the one that reopens the bug" {
  tab = open_tab("/")
  add_report(tab, "Version: 2.11\nTwo of everything after a weekend\n{sync_error}")
  tab.click("Merge #18 with #16")
  expect on_card(tab, 16, ".outcome") == "#4 reopens: 2.11 already has the 2.10.0 fix."
}

test "the forecast quotes a late guess over an old release, but not over a stated return" {
  (line, outcome) = each(
    (
      "Version: 2.9",
      "#4 stays closed until the version is confirmed: 2.12 (guess) would have the 2.10.0 fix.",
    ),
    ("Version: 2.11", "#4 reopens: 2.11 already has the 2.10.0 fix."),
  )
  tab = open_tab("/")
  add_report(tab, "Two of everything after a weekend on 2.12\n{sync_error}")
  tab.click("Merge #18 with #16")
  add_report(tab, "{line}\nTwo of everything after a weekend\n{sync_error}")
  tab.click("Merge #19 with #16")
  expect on_card(tab, 16, ".outcome") == outcome
}

const email = """
  Sent: Monday, January 4, 2027
  To: support@example.com
  Subject: X

  Hi team,
  X.
  Kind regards,
  Sent from my iPhone
  """

const form = """
  **Describe the bug**
  X
  **Expected behavior**
  **Screenshots**
  If applicable, add screenshots to help explain your problem.
  **Additional context**
  Add any other context about the problem here.
  """

// The second is also the title of the sample's #12.
const unrelated: List<Text> = [
  "Stylus strokes lag badly", "Sidebar forgets its width", "Tags cannot contain emoji",
  "Invoice shows the wrong currency", "Evernote import hangs halfway",
]

fn open_with_only(texts: [Text]) -> BrowserTab {
  tab = open_tab("/")
  tab.resize(1440, 1800)
  tab.click("Start your own board")
  tab.click("Replace the board")
  add_reports(tab, texts)
  tab
}

test "a mail's or a form's own wording neither suggests a duplicate nor hides one" {
  shape = each(email, form)
  tab = open_with_only(
    unrelated.map(bug => shape.replace("X", bug)) + ["Importing from Evernote hangs"]
  )
  expect List.filled_by(6, at => on_card(tab, at + 1, ".lookalike b"))
    == ["", "", "", "", "#6", "#5"]
  expect on_card(tab, 5, ".reasons > *") == "Evernote | import | hangs"
  expect on_card(tab, 2, "h3") == "Sidebar forgets its width"

  // A card's face has room for one suggestion, and its sheet has the rest.
  for (id, only) in [(5, "#6"), (6, "#5")] {
    open_card(tab, id)
    expect tab.texts(css("dialog .lookalike b")) == [only]
    tab.click("Close")
  }
}

test "reports that are the same word for word each suggest another" {
  tab = open_with_only(List.filled(6, unrelated[4]))
  expect tab.texts(css(".lookalike b")) == ["#1", "#1", "#1", "#1", "#1", "#2"]
}

test "of six copies, the preview lists four, a card's face suggests one, and its sheet three" {
  tab = open_tab("/")
  tab.paste("New reports", List.filled(6, unrelated[4]).join("\n---\n"))
  expect tab.texts(css(".preview strong")) == List.filled(4, unrelated[4])
  expect tab.texts(css(".preview li")).last() == "and 2 more"
  tab.click("Add 6 reports")
  expect on_card(tab, 23, ".lookalike b") == "#18"
  open_card(tab, 23)
  expect tab.texts(css("dialog .lookalike b")) == ["#18", "#19", "#20"]
}

const picture = "![image](https://github.com/user-attachments/assets/1f0c-ID)"

// Pastes the five unrelated bugs as #18 to #22. In `shape`, X stands for the words and ID for a
// picture's id.
fn open_with_unrelated(shape: Str) -> BrowserTab {
  texts = List.filled_by(5, at => shape.replace("X", unrelated[at]).replace("ID", "a{at}"))
  tab = open_tab("/")
  add_reports(tab, texts)
  tab
}

test "a screenshot makes no reports alike, and hides no duplicate" {
  set_time_limit(120s)
  shown = each(
    picture,
    `<img width="1200" height="800" alt="Image" src="https://github.com/user-attachments/assets/1f0c-ID" />`,
    "https://imgur.com/a/x1yz",
  )
  tab = open_with_unrelated("X{each("\n", " ")}{shown}")
  expect [18, 19, 20, 21, 22].map(id => on_card(tab, id, ".lookalike b")) == ["", "#12", "", "", ""]
  expect on_card(tab, 19, ".reasons > *") == "Sidebar | forgets | width"
}

test "a screenshot is still found by a search, and shown in its sheet" {
  set_time_limit(120s)
  tab = open_with_unrelated("X\n{picture}")
  tab.type(css("#search"), "github")
  expect column(tab, "inbox") == "#22 #21 #20 #19 #18"
  for at, words in unrelated {
    in_sheet(tab, 18 + at, () => {
      expect tab.texts(css("dialog pre")) == ["{words} {picture.replace("ID", "a{at}")}"]
      expect tab.texts(css("dialog .lookalike b")).join(" ") == if at == 1 { "#12" } else { "" }
    })
  }
}

test "a screenshot isn't a title, but a title keeps its web address" {
  with_address = "Sidebar forgets its width, see https://example.com/a"
  (text, title) = each(
    ("{picture}\nSidebar forgets its width", "Sidebar forgets its width"),
    (with_address, with_address),
  )
  tab = open_with([text])
  expect on_card(tab, 18, "h3") == title and on_card(tab, 18, ".lookalike b") == "#12"
}
