// The likely duplicates of a card, with the reasons for each and what a merge would do.
import icons { Icon }
import ../forecast { Forecast }
import ../reading/duplicates { Suggestion }
import ../reading/likeness { Evidence }
import ../rules/card { Card }
import ../state
import ../triage
import ./comparison

const max_words = 3

pub view Suggestions(bug: Card, limit: Size) {
  live found = state.suggestions(bug)

  for suggestion in @found.first_items(limit) { <Suggested bug={bug} suggestion={suggestion}/> }
}

view Suggested(bug: Card, suggestion: Suggestion) {
  other = state.board.card(suggestion.card_id) else return

  <div class="suggestion stage-{other.stage().name}">
    <p class="lookalike">
      <span class="muted">"Looks like "</span> <b>"#{other.id}"</b> " {other.title}"
    </p>
    <Reasons evidence={suggestion.evidence}/>
    <Outcome dropped={bug} target={other}/>
    <div class="answers">
      <button
        class="small"
        aria-label="Merge #{bug.id} with #{other.id}"
        on.click={triage.merge(bug.id, other.id)}
      >
        <Icon name={icons.merge}/>"Merge"
      </button>
      <button
        class="small ghost"
        aria-label="Compare #{bug.id} with #{other.id}"
        on.click={comparison.open(suggestion.own_report, suggestion.other_report)}
      >
        "Compare"
      </button>
      <button
        class="small ghost"
        aria-label="Not the same: #{bug.id} and #{other.id}"
        on.click={triage.tell_apart(bug.id, other.id)}
      >
        "Not the same"
      </button>
    </div>
  </div>
}

view Reasons(evidence: Evidence) {
  <p class="reasons">
    if evidence.error is not none { <span class="same-error">"same error"</span> }
    for word in evidence.words.first_items(max_words) { <mark>{word}</mark> }
  </p>
}

pub view Outcome(dropped: Card, target: Card) {
  live expected = Forecast(dropped, target)

  <p class="outcome tone-{@expected.tone.name}">
    match @expected.tone {
      :reopens => <Icon name={icons.rotate_ccw}/>
      :unsure => <Icon name={icons.circle_question_mark}/>
      :holds => <Icon name={icons.shield_check}/>
      :plain => <Icon name={icons.corner_down_right}/>
    }
    {@expected.sentence}
  </p>
}
