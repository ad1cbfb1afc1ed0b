import test_tabs { BrowserTab, css }

// The numbers of a column's cards, from the top, as in "#6 #13".
pub fn column(tab: BrowserTab, stage: Str) -> Text {
  tab.texts(css("#column-{stage} .card-number")).join(" ")
}

// What one part of a card says.
pub fn on_card(tab: BrowserTab, id: Int, part: Str) -> Text {
  tab.texts(css("#card-{id} {part}")).join(" | ")
}

pub fn add_report(tab: BrowserTab, text: Str) {
  tab.type("New reports", text)
  tab.click("Add 1 report")
}

pub fn open_card(tab: BrowserTab, id: Int) { tab.press_in(css("#card-{id} h3 button"), "enter") }

pub fn in_sheet(tab: BrowserTab, id: Int, steps: fn()) {
  open_card(tab, id)
  steps()
  tab.click("Close")
}

// Opens the comparison of any two cards, whether or not they're suggested for each other.
pub fn compare(tab: BrowserTab, id: Int, other_id: Int) {
  open_card(tab, id)
  tab.type("Merge with another card", "#{other_id}")
  tab.press("enter")
}

pub fn merge_cards(tab: BrowserTab, id: Int, other_id: Int) {
  compare(tab, id, other_id)
  tab.click("Yes, merge them")
  tab.click("Close")
}

// Whether all of an element is inside another's box, so that it shows without scrolling that one.
pub fn is_inside(tab: BrowserTab, target: Str, frame: Str) -> Bool {
  (inner, outer) = (tab.bounding_box(target), tab.bounding_box(frame))
  inner.x >= outer.x
    and inner.x + inner.width <= outer.x + outer.width
    and inner.y >= outer.y
    and inner.y + inner.height <= outer.y + outer.height
}

// What the top bar says of the replies, as in "6 replies owed".
pub fn total_owed(tab: BrowserTab) -> Text { tab.texts(css("#replies-owed")).join(" | ") }

pub fn in_reply_list(tab: BrowserTab, steps: fn()) {
  tab.click(css("#replies-owed"))
  steps()
  tab.click("Close")
}

// One of the buttons of a group such as "Please update on #4".
pub fn group_button(group: Str, label: Str) -> Text {
  css("[aria-label='{group}'] button", text: label)
}
