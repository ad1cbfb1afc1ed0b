// A card as it lies on the board.
import avatar { Avatar }
import icons { Icon }
import ../rules/card { Card }
import ../rules/owed
import ../rules/people
import ../wording
import ./carrying
import ./details
import ./moving { MoveMenu }
import ./suggestions { Suggestions }
import ../triage

const max_avatars = 3

pub view CardFace(bug: Card) {
  <li
    id="card-{bug.id}"
    class="bug"
    data-card="{bug.id}"
    class.came-back={bug.has_come_back()}
    class.merged={bug.reports.size > 1}
    class.changed={triage.spotlit == bug.id}
    class.held={carrying.held?.id == bug.id}
    class.likely={carrying.likely.has(bug.id)}
    class.aimed={carrying.target == :card(bug.id)}
  >
    <div class="top">
      <Summary bug={bug}/>
      <MoveMenu bug={bug}/>
    </div>
    if bug.stage() == :inbox { <Suggestions bug={bug} limit={1}/> }
  </li>
}

view Summary(bug: Card) {
  live replies = owed.count(owed.groups(bug))

  <div
    class="summary"
    on.pointerdown={carrying.press(bug.id, event.handle)}
    on.click={if not carrying.was_dragged { details.open(bug.id) }}
  >
    // The button is for the keyboard. A pointer goes through it, so that it can start a drag.
    <h3><button class="plain" on.click={details.open(bug.id)}>{bug.title}</button></h3>
    if wording.first_error(bug) is some(message) {
      <code class="error" title={message}>{message}</code>
    }
    <p class="facts">
      <span class="card-number">"#{bug.id}"</span>
      <span class="versions">{wording.version_range(bug)}</span>
      <FixBadge bug={bug}/>
      if @replies > 0 {
        <span class="owed"><Icon name={icons.mail}/>{wording.replies_owed(@replies)}</span>
      }
      <People bug={bug}/>
    </p>
  </div>
}

pub view People(bug: Card) {
  <span class="people">
    for at, signed in people.first_signatures(bug).first_items(max_avatars) key at {
      <Avatar name={signed.label()} title={signed.label()}/>
    }
    <span class="headcount">
      {wording.headcount(bug)}
      if bug.reports.size > 1 {
        " " <span class="unbroken">"in {bug.reports.size} reports"</span>
      }
    </span>
  </span>
}

pub view FixBadge(bug: Card) {
  fix = bug.shown_fix() else return

  if bug.has_come_back() {
    <span class="badge danger"><Icon name={icons.rotate_ccw}/>"Back after {fix.name()} fix"</span>
  } else if bug.stage().is_closed {
    <span class="badge success"><Icon name={icons.check}/>"Fixed in {fix.name()}"</span>
  }
  if bug.may_be_back() {
    <span class="badge warning"><Icon name={icons.circle_question_mark}/>"May be back"</span>
  }
}
