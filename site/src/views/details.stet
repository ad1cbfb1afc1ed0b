// The sheet that shows one card in full.
import icons { Icon }
import widgets/dialog
import ../rules/card { Card, Stage }
import ../rules/listing
import ../rules/people
import ../state
import ../triage
import ./card_face { FixBadge, People }
import ./merge_picker { MergePicker }
import ./moving
import ./original { Original }
import ./release_line { ReleaseLine }
import ./replies { CardReplies, LinkToReplies }
import ./suggestions { Suggestions }

// This is a report's number, so that the sheet follows it if its card is merged.
var opened: Int? = none
live shown: Card? = if @opened is some(id) { state.card_with(id) } else { none }

pub fn open(id: Int) { @opened = id }

// Otherwise the sheet would spring open if the card came back.
task close_when_gone {
  run while @opened is not none and @shown is none

  @opened = none
}

pub view Details() {
  bug = @shown else return

  <dialog.Sheet side={:right} class="details" aria-label="Card #{bug.id}" on.close={@opened = none}>
    <Heading key={bug.id} bug={bug}/>
    <Stages bug={bug}/>
    <CardReplies bug={bug}/>
    <ReleaseLine bug={bug}/>
    <Reports bug={bug}/>
    <section tabindex="-1">
      <h3>"Duplicates"</h3>
      <Suggestions bug={bug} limit={3}/>
      <MergePicker bug={bug}/>
    </section>
    <div>
      <button class="ghost small" on.click={triage.delete(bug.id)}>
        <Icon name={icons.trash}/>"Delete this card"
      </button>
    </div>
  </dialog.Sheet>
}

view Heading(bug: Card) {
  var is_renaming = false
  var title = ""

  <div class="heading">
    <div class="row">
      <b class="muted">"#{bug.id}"</b>
      <FixBadge bug={bug}/>
      if bug.stage().is_closed {
        <button class="link" on.click={moving.ask_for_fix(bug.id, bug.stage())}>
          "Change the fix"
        </button>
      }
      <button class="ghost icon end" aria-label="Close" autofocus on.click={@opened = none}>
        <Icon name={icons.x}/>
      </button>
    </div>
    if @is_renaming {
      <form
        class="title"
        on.submit={
          triage.rename(bug.id, @title)
          @is_renaming = false
        }
      >
        <input aria-label="Title" autofocus autocomplete="off" value={edit @title}/>
        <button disabled={@title.is_blank()}>"Save the title"</button>
      </form>
    } else {
      <div class="title">
        <h2>{bug.title}</h2>
        <button
          class="ghost icon"
          aria-label="Rename"
          data-tip="Rename"
          on.click={
            @title = bug.title
            @is_renaming = true
          }
        >
          <Icon name={icons.pencil}/>
        </button>
      </div>
    }
  </div>
}

view Stages(bug: Card) {
  <div class="stages" role="group" aria-label="Stage">
    for stage in Stage.all {
      <button
        class="plain stage-{stage.name}"
        aria-pressed={stage == bug.stage()}
        on.click={moving.request_move(bug.id, stage)}
      >
        {stage.label}
      </button>
    }
  </div>
}

view Reports(bug: Card) {
  live listed = listing.reports(bug)
  live last_replies = people.last_replies(bug)

  // A long title or a crowded line of releases can push even the first report out of view.
  task show_what_needs_confirming {
    restart on bug.id

    await next_draw()
    if bug.may_be_back() { Window.scroll_into_view("confirm-{@listed[0].id}") }
  }

  <section tabindex="-1">
    <div class="row">
      <h3><People bug={bug}/></h3>
      // Such a card opens here, which can leave its replies out of view above.
      if bug.may_be_back() { <LinkToReplies bug={bug}/> }
      if bug.reports.size > 1 {
        <button class="small end" on.click={triage.separate(bug.id)}>
          <Icon name={icons.split}/>"Separate all"
        </button>
      }
    </div>
    for report in @listed {
      <Original report={report} bug={bug} last_reply={@last_replies.get(report.id)}/>
    }
  </section>
}
