// What's done to the board as a whole: downloading it, opening a file, and starting over.
import browser
import icons { Icon }
import json { Json }
import uploads
import widgets/dialog
import widgets/menus
import widgets/toasts
import ../rules/board { Board, Entry }
import ../sample { sample_board }
import ../state

const sample_opening: Text? = sample_board().entries.get(1)?.report.text

action replace_board(replacement: Board, question: Text) {
  skip if running

  count = state.board.entries.size
  detail = "This removes the {count.with_noun("report", "reports")} here. "
    + "You can undo it only until you leave the page, make {state.max_undo_steps} more changes, "
    + "or make a change in another tab. To keep the board, download it first."
  if count > 0
      and not await dialog.confirm(
        question,
        detail: detail,
        accept: "Replace the board",
        is_destructive: true,
      ) {
    return
  }

  state.change(it => it = copy replacement)
}

// A Board's fields have defaults, but a download has both. Its reports and its markings were
// counted up from 1, so the next of each is nowhere near the largest Int.
data Outline { entries: Map<Int, Entry>, next_id: Int }
  where 1 <= next_id <= Int.max_value() / 2
    and entries.all((id, _) => id >= 1)
    and entries.all((_, entry) => entry.report.sent.all(note => note.order <= Int.max_value() / 2))

Outline is Json

fn read_download(text: Str) -> Board? {
  _ = try json.try_decode<Outline>(text)
  json.decode_strict<Board>(text) catch _ { return none }
}

action open_file(file: File) {
  queue if running

  text = await Files.read_text(file)
  opened = read_download(text else "") else {
    toasts.show("{Files.name(file)} isn't a board that was downloaded from here.", kind: :error)
    return
  }

  replace_board(opened, "Open {Files.name(file)}?")
}

fn download() {
  Files.download(File([json.encode(state.board)], "bug-board.json"))
}

fn download_unread() {
  for at, text in state.unread_boards {
    Files.download(File([text], "unreadable-board-{at + 1}.json"))
  }
}

fn start_empty() { replace_board(Board(), "Start an empty board?") }

pub view BoardMenu() {
  <uploads.FileButton
    class="ghost icon"
    aria-label="Open a board"
    data-tip="Open a downloaded board"
    accept=".json"
    multiple={false}
    on.files={for file in value { open_file(file) }}
  >
    <Icon name={icons.folder_open}/>
  </uploads.FileButton>
  <menus.Menu class="ghost icon" aria-label="More">
    view label() { <Icon name={icons.ellipsis}/> }
    <menus.MenuItem on.click={download()}>"Download this board"</menus.MenuItem>
    if not state.unread_boards.is_empty() {
      <menus.MenuItem on.click={download_unread()}>"Download what couldn't be read"</menus.MenuItem>
    }
    <menus.MenuItem on.click={start_empty()}>"Empty the board"</menus.MenuItem>
    <menus.MenuItem on.click={replace_board(sample_board(), "Load the sample?")}>
      "Load the sample"
    </menus.MenuItem>
  </menus.Menu>
}

pub view SampleNotice() {
  live is_sample = state.board.entries.get(1)?.report.text == sample_opening

  // Once the sample has made way for another board, only the menu offers the text.
  if state.is_unreadable or (@is_sample and not state.unread_boards.is_empty()) {
    <p class="notice danger" role="alert">
      "A board that was saved in this browser can't be read, so this is the sample. "
      <button class="link" on.click={download_unread()}>"Download its text"</button>
    </p>
  }
  if @is_sample and not state.is_unreadable {
    <p class="notice">
      <b>"This is a sample."</b>
      " Drag a report from the inbox onto the bug that it looks like, and its version decides whether a fixed bug reopens. "
      <button class="link" on.click={start_empty()}>"Start your own board"</button>
    </p>
  }
}
