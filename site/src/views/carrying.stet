// Dragging a card: onto another card to merge them, or onto a column to move it.
import browser
import extra/sortable/dragging
import ../rules/card { Card, Stage }
import ../state
import ../triage
import ./moving
import ./suggestions { Outcome }

pub type Target = card(Int) | column(Stage)

var held_id: Int? = none
pub var target: Target? = none

// Whether the latest press became a drag. The browser sends a click after one that ends in place.
pub var was_dragged = false

live drag = dragging.drag<Int>(
  on.lift: lift(value),
  on.follow: aim(),
  on.drop: put_down(),
  on.cancel: let_go(),
)

pub live held: Card? = if @held_id is some(id) { state.board.card(id) } else { none }

pub live likely: List<Int> = if @held is some(bug) {
  state.suggestions(bug).map(it => it.card_id)
} else {
  []
}

pub fn press(id: Int, handle: EventHandle) {
  @was_dragged = false
  @drag.begin(id, handle)
}

fn lift(id: Int) {
  @held_id = id
  @was_dragged = true
  aim()
}

fn aim() { @target = target_under_pointer() }

fn under_pointer(selector: Str) -> HTMLElement? {
  document.element_from_point(@drag.pointer.x, @drag.pointer.y)
    ?.closest(selector)?.as<HTMLElement>()
}

fn target_under_pointer() -> Target? {
  bug = try @held
  if under_pointer("[data-card]")?.get_attribute("data-card")?.to_int() is some(id) {
    return if id == bug.id { none } else { :card(id) }
  }

  stage = try Stage.from_name(try under_pointer("[data-stage]")?.get_attribute("data-stage"))
  if stage == bug.stage() { none } else { :column(stage) }
}

fn put_down() {
  if @held_id is some(id) and @target is some(place) {
    match place {
      :card(other_id) => triage.merge(id, other_id)
      :column(stage) => moving.request_move(id, stage)
    }
  }

  let_go()
}

fn let_go() {
  @held_id = none
  @target = none
}

task cancel_at_escape {
  run while @held_id is not none

  await Window.wait_for_key("Escape")
  @drag.stop()
  let_go()
}

task scroll_at_the_edges {
  run while @held_id is not none

  var last_frame = await Window.next_frame()
  loop {
    now = await Window.next_frame()
    for selector in ["#board", ".pile"] {
      if under_pointer(selector) is some(box) { @drag.scroll_near_edges(box, now - last_frame) }
    }

    last_frame = now
    aim()
  }
}

// The card in hand, which says what letting go would do.
pub view Carried() {
  bug = @held else return

  <div
    class="carried"
    aria-hidden="true"
    style.--x="{@drag.pointer.x}px"
    style.--y="{@drag.pointer.y}px"
  >
    <strong>"#{bug.id} {bug.title}"</strong>
    match @target {
      some(:card(id)) => if state.board.card(id) is some(other) {
        <Outcome dropped={bug} target={other}/>
      }
      some(:column(stage)) => <p>"Move to {stage.label}"</p>
      none => <p>"Drop on a card to merge, or on a column to move."</p>
    }
  </div>
}
