// Which cards a column shows, and the order of those and of their reports.
import text_search
import ../reading/quoted
import ./card { Card, Report, Stage }
import ./people

// The inbox has its newest report on top. Other columns lead with the bug that hit most people.
pub fn column(cards: [Card], stage: Stage, query: Str) -> List<Card> {
  claim is_permutation(result, cards.filter(it => it.stage() == stage and matches(it, query)))

  cards.filter(it => it.stage() == stage and matches(it, query)).sorted_by(it => rank(it, stage))
}

fn rank(ranked: Card, stage: Stage) -> (Int, Int) {
  newest = ranked.reports.map(report => report.id).max() else ranked.id
  (if stage == :inbox { 0 } else { -people.count_on(ranked) }, -newest)
}

// A card that may be back leads with the reports that need confirming.
pub fn reports(bug: Card) -> List<Report> {
  claim is_permutation(result, bug.reports)

  if bug.may_be_back() and bug.status.fix is some(fix) {
    return bug.reports.sorted_by(report => not report.may_disprove(fix))
  }

  bug.reports
}

// "#12" finds the card that report 12 is on. Any other word has to be somewhere on the card.
pub fn matches(searched: Card, query: Str) -> Bool {
  query.words().all(word => has_word(searched, word))
}

fn has_word(searched: Card, word: Str) -> Bool {
  if word.strip_prefix("#")?.to_int() is some(id) {
    return searched.reports.any(report => report.id == id)
  }

  text_search.contains(searched.title, word)
    or searched.reports.any(report => shows_word(searched, report, word))
}

// Working out the cut is slower than searching, so it waits until the whole text has the word.
fn shows_word(bug: Card, report: Report, word: Str) -> Bool {
  text_search.contains(searchable(report, report.text), word)
    and text_search.contains(searchable(report, quoted.excerpt(bug, report).text), word)
}

// A corrected reporter or version isn't in the report's own text.
fn searchable(report: Report, text: Str) -> Text {
  "{text} {report.reporter?.signature() else ""} {report.version()?.name() else ""}"
}
