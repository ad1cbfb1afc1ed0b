// Suggests the cards that may be the same bug as another.
import ../rules/board { Board }
import ../rules/card { Card }
import ./likeness { Evidence, Index }
import ./quoted

const max_suggestions = 3

// The evidence is that of the two cards' closest reports.
pub data Suggestion { key card_id: Int, own_report: Int, other_report: Int, evidence: Evidence }

// What's cut is left out, since nobody could see why it made two cards look alike.
pub fn texts_of(cards: [Card]) -> List<(Int, Text)> {
  cards
    .flat_map(bug => bug.reports.map(report => (report.id, quoted.excerpt(bug, report).text)))
    .sorted_by(((id, _)) => id)
}

// The likeliest comes first. `index` has to be made from this board's texts.
pub fn suggest(board: Board, index: Index, subject: Card) -> List<Suggestion> {
  var pairs = subject.reports.flat_map(own => index.neighbors(own.id).map(other => (own.id, other)))
  pairs.sort_with((a, b) => a.1.score > b.1.score)

  var passed_over = ruled_out(board, subject), found = List<Suggestion>()
  passed_over.push(subject.id)
  for (own_report, other) in pairs {
    card_id = board.card_of(other.id) else panic("the index is of this board")
    if passed_over.has(card_id) { continue }
    passed_over.push(card_id)
    evidence = index.evidence(own_report, other.id)
    found.push(Suggestion { card_id, own_report, other_report: other.id, evidence })
    if found.size == max_suggestions { break }
  }

  found
}

// The cards that someone has said are a different bug, wherever their reports have gone since.
fn ruled_out(board: Board, subject: Card) -> List<Int> {
  unlike = subject.reports.flat_map(report => board.entries.get(report.id)?.unlike else [])
  unlike.filter_map(id => board.card_of(id))
}
