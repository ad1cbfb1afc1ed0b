// Moves a card to another column, and asks for the fix's version if that closes it.
import icons { Icon }
import widgets/dialog
import widgets/menus
import ../rules/board { Refusal }
import ../rules/card { Card, Stage }
import ../rules/version { Version }
import ../state
import ../triage
import ../wording

data Question { id: Int, stage: Stage }

var question: Question? = none

pub fn request_move(id: Int, stage: Stage) {
  if state.board.card(id)?.stage() == stage { return }
  triage.move(id, stage, none) catch refusal {
    if refusal is :needs_fix { ask_for_fix(id, stage) }
  }
}

pub fn ask_for_fix(id: Int, stage: Stage) { @question = Question { id, stage } }

// Another tab may merge or delete the card meanwhile.
task drop_question_when_gone {
  run while @question is some(asked) and not state.board.has_card(asked.id)

  @question = none
}

pub view MoveMenu(bug: Card) {
  <menus.Menu class="ghost icon small" aria-label="Move #{bug.id}" data-tip="Move to…">
    view label() { <Icon name={icons.arrow_right}/> }
    for stage in Stage.all {
      <menus.RadioItem checked={stage == bug.stage()} on.click={request_move(bug.id, stage)}>
        {stage.label}
      </menus.RadioItem>
    }
  </menus.Menu>
}

pub view FixQuestion() {
  if @question is some(asked) and state.board.card(asked.id) is some(bug) {
    <dialog.Dialog aria-label="Which version carries the fix?" on.close={@question = none}>
      <FixForm key={bug.id} bug={bug} stage={asked.stage}/>
    </dialog.Dialog>
  }
}

view FixForm(bug: Card, stage: Stage) {
  var typed: Text = bug.standing_fix()?.name() else ""
  var problem = ""

  fn submit() {
    fix = Version.parse(@typed) else {
      @problem = explain(:needs_fix)
      return
    }

    triage.move(bug.id, stage, fix) catch refusal {
      @problem = explain(refusal)
      return
    }

    @question = none
  }

  <form on.submit={submit()}>
    <h2>"Which version carries the fix?"</h2>
    <p class="muted">"#{bug.id} {bug.title}" <br/> "Reported in: {wording.version_range(bug)}"</p>
    <label>
      "Fixed in"
      <input
        aria-label="Fixed in"
        autofocus
        autocomplete="off"
        value={edit @typed}
        on.input={@problem = ""}
      />
      <small>"A report that states this version or a later one will reopen the bug."</small>
    </label>
    if not @problem.is_empty() { <p class="alert danger" role="alert">{@problem}</p> }
    <footer>
      <button type="button" on.click={@question = none}>"Cancel"</button>
      <button class="primary">"Mark as {stage.name}"</button>
    </footer>
  </form>
}

fn explain(refusal: Refusal) -> Text {
  match refusal {
    :no_such_card => "This card is no longer on the board."
    :needs_fix => "Give a version number, such as 2.10.3."
    :seen_since(report) => "Report #{report.id} saw this bug in {report.stated?.name() else "?"}, so the fix has to be later."
  }
}
