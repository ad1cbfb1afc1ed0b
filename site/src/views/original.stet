// One of a card's reports, as it was pasted.
import icons { Icon }
import ../rules/card { Card, Report }
import ../rules/version { judge }
import ../triage
import ../wording

pub view Original(report: Report, bug: Card) {
  <article id="report-{report.id}">
    <div class="byline">
      <b class="muted">"#{report.id}"</b>
      <span class="origin">{wording.origin(report)}</span>
      if bug.status.fix is some(fix) {
        match judge(report.version, fix) {
          :old_release => <span class="badge">"Before the fix"</span>
          :came_back => <span class="badge danger">"Has the fix"</span>
          :other_build | :no_version => <span class="badge warning">"Can't tell"</span>
        }
      }
      <span class="tools">
        if report.id != bug.id {
          <button
            class="ghost small"
            aria-label="Split off #{report.id}"
            on.click={if event.click_count < 2 { triage.split_off(report.id) }}
          >
            <Icon name={icons.split}/>"Split off"
          </button>
        }
      </span>
    </div>
    <pre class="verbatim">{report.text}</pre>
  </article>
}
