// Two reports side by side, with the words that they share marked.
import widgets/dialog
import ../reading/quoted
import ../reading/words
import ../rules/card { Card }
import ../state
import ../triage
import ./original { CutNote }
import ./suggestions { Outcome }

// The numbers of the two reports.
var compared: (Int, Int)? = none

live cards: (Card, Card)? = if @compared is some((own, other)) {
  cards_with(own, other)
} else {
  none
}

pub fn open(own_report: Int, other_report: Int) { @compared = (own_report, other_report) }

fn cards_with(own_report: Int, other_report: Int) -> (Card, Card)? {
  (own, other) = (try state.card_with(own_report), try state.card_with(other_report))
  if own.id == other.id { none } else { (own, other) }
}

task close_when_settled {
  run while @compared is not none and @cards is none

  @compared = none
}

pub view Comparison() {
  (own_report, other_report) = @compared else return
  (own, other) = @cards else return
  shared = state.index.evidence(own_report, other_report).words

  <dialog.Dialog class="comparison" aria-label="The same bug?" on.close={@compared = none}>
    <h2>"The same bug?"</h2>
    <div class="sides">
      <Side bug={own} report_id={own_report} shared={shared}/>
      <Side bug={other} report_id={other_report} shared={shared}/>
    </div>
    <Outcome dropped={own} target={other}/>
    <footer>
      <button class="ghost" on.click={@compared = none}>"Decide later"</button>
      <button
        on.click={
          triage.tell_apart(own.id, other.id)
          @compared = none
        }
      >
        "No, they differ"
      </button>
      <button class="primary" on.click={triage.merge(own.id, other.id)}>"Yes, merge them"</button>
    </footer>
  </dialog.Dialog>
}

view Side(bug: Card, report_id: Int, shared: [Text]) {
  report = bug.reports.first_where(it => it.id == report_id) else return
  excerpt = quoted.excerpt(bug, report)

  <div class="side-of stage-{bug.stage().name}">
    <h3>
      "#{bug.id} in {bug.stage().label}"
      if bug.reports.size > 1 {
        <small class="muted">" · one of its {bug.reports.size} reports"</small>
      }
    </h3>
    <pre class="verbatim">
      for at, piece in words.mark(excerpt.text, shared) key at {
        if piece.is_marked { <mark>{piece.text}</mark> } else { {piece.text} }
      }
    </pre>
    if excerpt.is_cut { <CutNote/> }
  </div>
}
