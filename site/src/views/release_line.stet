// A line of releases, with a dot for each report and a flag where the fix went in.
import ../rules/card { Card }
import ../rules/releases { releases_of }

pub view ReleaseLine(bug: Card) {
  live stops = releases_of(bug)

  if @stops.size < 2 { return }
  <div class="release-line">
    <ol class="releases" aria-label="Reports by release">
      for at, stop in @stops key at {
        <li class.has-fix={stop.has_fix} class.carries-fix={stop.carries_fix}>
          <div class="marks">
            for report in stop.reports {
              <span
                class="dot"
                class.returned={bug.status.fix is some(fix) and report.disproves(fix)}
              >
                if report.guessed is none { "#{report.id}" } else { "#{report.id} (guess)" }
              </span>
            }
            if stop.carries_fix { <span class="flag">"Fix"</span> }
          </div>
          <div class="track"></div>
          <span class="release">{stop.version.name()}</span>
        </li>
      }
    </ol>
  </div>
}
