// The five columns of the board.
import ../rules/card { Stage }
import ../rules/listing
import ../state
import ./card_face { CardFace }
import ./carrying
import ./intake { Intake }

table when_empty(stage: Stage) -> Str {
  :inbox     => "Nothing is waiting. Paste the next report above."
  :confirmed => "Drag a card here once you've seen the bug yourself."
  :fixing    => "Bugs that someone is working on go here."
  :fixed     => "Drop a card here, and say which version carries its fix."
  :verified  => "Fixes that someone has checked go here."
}

pub view Columns(edit query: Text) {
  <main id="board" on.touchmove={if carrying.held is not none { event.prevent_default() }}>
    for stage in Stage.all { <Column stage={stage} query={edit @query}/> }
  </main>
  <nav class="narrow-only" aria-label="Columns">
    for stage in Stage.all {
      <button
        class="plain stage-{stage.name}"
        aria-label="Go to {stage.label}"
        on.click={Window.scroll_into_view("column-{stage.name}")}
      >
        {stage.label}
      </button>
    }
  </nav>
}

view Column(stage: Stage, edit query: Text) {
  live shown = listing.column(state.cards, stage, @query)

  <section
    id="column-{stage.name}"
    class="stage-{stage.name}"
    aria-label="{stage.label} column"
    data-stage={stage.name}
    class.aimed={carrying.target == :column(stage)}
  >
    <h2>{stage.label} <span class="count">"{@shown.size}"</span></h2>
    <div class="pile">
      // A search could hide the reports that were just added.
      if stage == :inbox { <Intake on.add={@query = ""}/> }
      <ul>
        for bug in @shown row_height 150 { <CardFace bug={bug}/> }
      </ul>
      if @shown.is_empty() {
        <p class="vacant">
          if @query.is_blank() { {when_empty(stage)} } else { "No card here matches." }
        </p>
      }
    </div>
    // A full column has no bare spot to drop on.
    if carrying.held is some(held) and held.stage() != stage {
      <p class="landing">"Move to {stage.label}"</p>
    }
  </section>
}
