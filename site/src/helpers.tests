// The steps and questions that the page's tests share.
import test_tabs { BrowserTab, css, open_tab, role }
import ./rules/card { Stage }

// The badges of the sample's #4, which is fixed in 2.10.0, once a report has been merged with it.
pub const still_fixed = "Fixed in 2.10.0"
pub const may_be_back = "Fixed in 2.10.0 | May be back"
pub const came_back = "Back after 2.10.0 fix"

// The addresses of the two who reported #4.
pub const jonas_and_aiko = "jonas@example.com, aiko@example.org"

pub const with_guess = "Two copies of my notes. I'm on 2.10.1."

// The numbers of a column's cards, from the top, as in "#6 #13".
pub fn column(tab: BrowserTab, stage: Str) -> Text {
  tab.texts(css("#column-{stage} .card-number")).join(" ")
}

// What one part of a card says.
pub fn on_card(tab: BrowserTab, id: Int, part: Str) -> Text {
  tab.texts(css("#card-{id} {part}")).join(" | ")
}

// The numbers of the cards that a search finds.
pub fn found_by(tab: BrowserTab, query: Str) -> Text {
  tab.type("Search", query)
  found = tab.texts(css(".card-number")).join(" ")
  tab.type("Search", "")
  found
}

pub fn add_report(tab: BrowserTab, text: Str) { add_reports(tab, [text]) }

// Adds them in one paste.
pub fn add_reports(tab: BrowserTab, texts: [Text]) {
  tab.paste("New reports", texts.join("\n---\n"))
  tab.click("Add {texts.size.with_noun("report", "reports")}")
}

// Opens the sample, and adds these as #18, #19 and so on.
pub fn open_with(texts: [Str]) -> BrowserTab {
  tab = open_tab("/")
  for text in texts { add_report(tab, text) }
  tab
}

pub fn open_card(tab: BrowserTab, id: Int) { tab.press_in(css("#card-{id} h3 button"), "enter") }

pub fn in_sheet(tab: BrowserTab, id: Int, steps: fn()) {
  open_card(tab, id)
  steps()
  tab.click("Close")
}

pub fn click_in_sheet(tab: BrowserTab, id: Int, button: Str) {
  in_sheet(tab, id, () => tab.click(role(:button, button)))
}

// Types in one field of a report's correction, in the sheet that's open, and saves it.
pub fn type_correction(tab: BrowserTab, report_id: Int, field: Str, typed: Str) {
  tab.click("Correct #{report_id}")
  tab.type(field, typed)
  tab.click("Save")
}

// Gives a fix to the card whose sheet is open. `button` is the one there that asks for it.
pub fn type_fix(tab: BrowserTab, button: Str, fix: Str, stage: Stage = :fixed) {
  tab.click(role(:button, button))
  tab.type("Fixed in", fix)
  tab.click("Mark as {stage.name}")
}

// Opens the comparison of any two cards, whether or not they're suggested for each other.
pub fn compare(tab: BrowserTab, id: Int, other_id: Int) {
  open_card(tab, id)
  tab.type("Merge with another card", "#{other_id}")
  tab.press("enter")
}

pub fn merge_cards(tab: BrowserTab, id: Int, other_id: Int) {
  compare(tab, id, other_id)
  tab.click("Yes, merge them")
  tab.click("Close")
}

// Adds a report with these lines as #18, and merges it with #4, which the sample fixes in 2.10.0.
pub fn merge_report_with_4(tab: BrowserTab, lines: Str) {
  add_report(tab, "{lines}\nNotes double up")
  merge_cards(tab, 18, 4)
}

// The sheet of #4 is left open, with the guess in #18.
pub fn open_with_merged_guess() -> BrowserTab {
  tab = open_with([with_guess])
  compare(tab, 18, 4)
  tab.click("Yes, merge them")
  tab
}

// #4 may be back, and has five releases on its line.
pub fn open_with_five_releases() -> BrowserTab {
  tab = open_tab("/")
  tab.click("Merge #16 with #4")
  add_report(tab, with_guess)
  merge_cards(tab, 18, 4)
  tab
}

// Returns the file's contents.
pub fn download_board(tab: BrowserTab) -> List<u8> {
  tab.click("More")
  tab.click("Download this board")
  tab.downloads().last()?.body else panic("nothing was downloaded")
}

// Chooses a file to open as the board, and leaves the page's question unanswered.
pub fn choose_file(tab: BrowserTab, name: Str, contents: [u8]) {
  tab.add_file(name, "application/json", contents)
  tab.type(css("header input[type=file]"), name)
}

pub fn open_file(tab: BrowserTab, contents: [u8]) {
  choose_file(tab, "board.json", contents)
  tab.click("Replace the board")
}

// Whether all of an element is inside another's box, so that it shows without scrolling that one.
pub fn is_inside(tab: BrowserTab, target: Str, frame: Str) -> Bool {
  (inner, outer) = (tab.bounding_box(target), tab.bounding_box(frame))
  inner.x >= outer.x
    and inner.x + inner.width <= outer.x + outer.width
    and inner.y >= outer.y
    and inner.y + inner.height <= outer.y + outer.height
}

// What the top bar says of the replies, as in "6 replies owed".
pub fn total_owed(tab: BrowserTab) -> Text { tab.texts(css("#replies-owed")).join(" | ") }

pub fn in_reply_list(tab: BrowserTab, steps: fn()) {
  tab.click(css("#replies-owed"))
  steps()
  tab.click("Close")
}

// One of the buttons of a group such as "Please update on #4".
pub fn group_button(group: Str, label: Str) -> Text {
  css("[aria-label='{group}'] button", text: label)
}

// Each group in the top bar's list, with the addresses that it copies.
pub fn owed(tab: BrowserTab) -> List<Text> {
  var found = List<Text>()
  in_reply_list(tab, () => {
    for at, kind in tab.texts(css(".listed h4")) {
      group = "{kind.cut_text(" · ").0} on {tab.texts(css(".listed .number"))[at]}"
      tab.press_in(group_button(group, "Copy addresses"), "enter")
      found.push("{group}: {tab.copied() else ""}")
    }
  })

  found
}
