// The saved board, its history, and what follows from it.
import storage
import extra/undo { History }
import widgets/toasts
import ./reading/duplicates { Suggestion }
import ./reading/likeness { Index }
import ./rules/board { Board }
import ./rules/card { Card }
import ./rules/owed
import ./sample { sample_board }

pub const max_undo_steps = 50
const board_key = "board"

var history = History<Board>.new(max_steps: max_undo_steps)

// False if the latest change left the board as it was, and so has no step in the history.
var had_effect = false

live saved =
  storage.slot(board_key, sample_board(), area: :unsent, on.outside_change: forget_history())

pub live board = @saved.value
pub live cards = @board.cards()
pub live owed_groups = owed.groups_by_card(@cards)
pub live is_unreadable = @saved.is_unreadable
pub live is_unsaved = @saved.has_failed
pub live can_undo = @history.can_undo()
pub live can_redo = @history.can_redo()

// The exact text of each saved board that couldn't be read.
pub var unread_boards = List<Text>()

live other_tabs = storage.watch(board_key, on.outside_change: find_unread_boards())

task follow_unread_boards {
  restart on @is_unreadable

  find_unread_boards()
}

// Before it saves over such a text, the slot copies it to "board.unread", then "board.unread.2"…
fn find_unread_boards() {
  var keys = Storage.keys(:unsent).filter(name => name.starts_with("{board_key}.unread"))
  if @is_unreadable { keys.push(board_key) }
  @unread_boards = keys.filter_map(name => Storage.get(:unsent, name))
}

pub fn card_with(report_id: Int) -> Card? { @board.card(try @board.card_of(report_id)) }

// The index follows the texts alone, so only a merge that cuts one rebuilds it, and no move does.
live texts = duplicates.texts_of(@cards)
pub live index = Index(@texts)

pub fn suggestions(subject: Card) -> List<Suggestion> {
  duplicates.suggest(@board, @index, subject)
}

// Every change goes through here, so each is saved, and is one step to undo.
pub fn change<R: Owned, E>(make_change: pure fn(edit Board) -> R fails E) -> R fails E {
  (before, outcome) = @saved.change(it => {
    was = copy it
    made = make_change(edit it)
    (was, made)
  })

  @had_effect = before != @board
  if @had_effect {
    announce.stop()
    @history.record(before)
  }

  outcome
}

// Says what the latest change did. The notice goes at the next one, which its Undo would hit.
pub action announce(message: Text, kind: toasts.Kind) {
  restart if running

  if not @had_effect {
    toasts.show(message, kind: kind)
  } else if await toasts.show_with_button(message, "Undo that", kind: kind) {
    step_back()
  }
}

// A tab may not have heard of another's save. `set` would write over that, and `change` doesn't.
fn restore(restored: Board) {
  expected = copy @board
  @saved.change(it => if it == expected { it = copy restored })
}

fn step_back() {
  var shown = copy @board
  if @history.undo(edit shown) { restore(shown) }
}

pub fn undo_change() {
  announce.stop()
  step_back()
}

pub fn redo_change() {
  var shown = copy @board
  if @history.redo(edit shown) { restore(shown) }
}

// Undoing past another tab's change would erase it.
fn forget_history() {
  announce.stop()
  @history.clear()
}
