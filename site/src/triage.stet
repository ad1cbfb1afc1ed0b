// The things that a person does to the board, and what the page says about each.
import ./reading/pasted
import ./state

pub fn add_reports(texts: [Text]) {
  state.change(it => for text in texts { it.add(pasted.read_report(text), pasted.title(text)) })
  state.announce("Added {texts.size.with_noun("report", "reports")} to the inbox.", :success)
}
