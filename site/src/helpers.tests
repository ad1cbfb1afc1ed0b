import test_tabs { BrowserTab, css }

// The numbers of a column's cards, from the top, as in "#6 #13".
pub fn column(tab: BrowserTab, stage: Str) -> Text {
  tab.texts(css("#column-{stage} .card-number")).join(" ")
}

// What one part of a card says.
pub fn on_card(tab: BrowserTab, id: Int, part: Str) -> Text {
  tab.texts(css("#card-{id} {part}")).join(" | ")
}

pub fn add_report(tab: BrowserTab, text: Str) {
  tab.type("New reports", text)
  tab.click("Add 1 report")
}

pub fn open_card(tab: BrowserTab, id: Int) { tab.press_in(css("#card-{id} h3 button"), "enter") }
