// One of a card's reports, as it was pasted, less any quoted mail that's cut.
import icons { Icon }
import ../reading/quoted
import ../rules/card { Card, Report }
import ../rules/reply { Reply }
import ../rules/version { Version, judge }
import ../triage
import ../wording

pub view Original(report: Report, bug: Card, last_reply: Reply?) {
  var is_correcting = false
  live excerpt = quoted.excerpt(bug, report)

  <article id="report-{report.id}">
    <div class="byline">
      <b class="muted">"#{report.id}"</b>
      <span class="origin">{wording.origin(report)}</span>
      if bug.status.fix is some(fix) {
        match judge(report.version(), fix) {
          :old_release => <span class="badge">"Before the fix"</span>
          :came_back if report.stated is none => <span class="badge warning">
            "Needs confirming"
          </span>
          :came_back => <span class="badge danger">"Despite the fix"</span>
          :other_build | :no_version => <span class="badge warning">"Can't tell"</span>
        }
      }
      if last_reply is some(last) { <span class="sent muted">{wording.sent(last)}</span> }
      <span class="tools">
        if report.guessed is some(guess) {
          <button
            id="confirm-{report.id}"
            class="small"
            aria-label="Confirm {guess.name()} for #{report.id}"
            on.click={triage.confirm(report.id, guess)}
          >
            <Icon name={icons.check}/>"Confirm {guess.name()}"
          </button>
        }
        <button
          class="ghost icon small"
          aria-label="Correct #{report.id}"
          data-tip="Correct the reporter or the version"
          on.click={@is_correcting = true}
        >
          <Icon name={icons.pencil}/>
        </button>
        if report.id != bug.id {
          <button
            class="ghost small"
            aria-label="Split off #{report.id}"
            on.click={triage.split_off(report.id)}
          >
            <Icon name={icons.split}/>"Split off"
          </button>
        }
      </span>
    </div>
    if @is_correcting {
      <Correction key={report.id} report={report} on.done={@is_correcting = false}/>
    }
    <pre class="verbatim">{@excerpt.text}</pre>
    if @excerpt.is_cut { <CutNote/> }
  </article>
}

pub view CutNote() { <p class="cut muted">"Quoted mail cut"</p> }

view Correction(report: Report, on.done) {
  // Each is none until it's typed in, so saving confirms no guess and undoes no other tab's work.
  var signature: Text? = none
  var number: Text? = none
  live is_valid = if @number is some(typed) {
    typed.is_blank() or Version.parse(typed) is not none
  } else {
    true
  }

  fn save() {
    triage.correct(report.id, @signature, @number)
    on.done()
  }

  <form on.submit={if @is_valid { save() }}>
    <label>
      "Reporter"
      <input
        autofocus
        placeholder="Name <address>"
        value={@signature else report.reporter?.signature() else ""}
        on.input={@signature = value}
      />
    </label>
    <label>
      "Version"
      <input
        placeholder="Unknown"
        aria-invalid={not @is_valid}
        value={@number else report.version()?.name() else ""}
        on.input={@number = value}
      />
    </label>
    <div class="row">
      <button class="primary small" disabled={not @is_valid}>"Save"</button>
      <button class="ghost small" type="button" on.click={on.done()}>"Cancel"</button>
      if not @is_valid {
        <small class="danger">"Give a number such as 2.10.3, or leave it blank."</small>
      }
    </div>
  </form>
}
