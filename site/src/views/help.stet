// The keyboard's shortcuts, and the dialog that explains the page.
import widgets/dialog
import widgets/shortcuts { Command }
import ../state

const example = """
  From: Ana Ruiz <ana@example.com>
  Version: 2.10.1
  Subject: Export hangs
  It stops at 90% with TimeoutError: no reply
  ---
  Plain sentences work too. I'm on v2.9.
  """

type Shortcut = write | search | undo | redo | help

const commands: List<Command<Shortcut>> = [
  Command { id: :write, label: "Write a report", keys: "n" },
  Command { id: :search, label: "Search the board", keys: "/" },
  Command { id: :undo, label: "Undo a change", keys: "mod+z" },
  Command { id: :redo, label: "Redo a change", keys: "mod+shift+z" },
  Command { id: :help, label: "Show this help", keys: "?" },
]

var is_open = false
var listener = shortcuts.Listener()

pub fn open() { @is_open = true }

pub fn press(key: KeyEvent) {
  match (@listener.press(key, commands) else return) {
    :write => Window.focus("intake")
    :search => Window.focus("search")
    :undo => state.undo_change()
    :redo => state.redo_change()
    :help => open()
  }
}

pub view Help() {
  if not @is_open { return }

  <dialog.Dialog aria-label="How the board works" on.close={@is_open = false}>
    <h2 tabindex="-1" autofocus>"How the board works"</h2>
    <p>
      <b>"Paste"</b>
      " reports anywhere on the page. The reporter and the version are read from the text."
    </p>
    <pre class="verbatim">{example}</pre>
    <p>
      <b>"Merge"</b>
      " duplicates by dropping one card on the other. Open a card to split them again."
    </p>
    <p>
      <b>"A fixed bug reopens"</b>
      " when a report states the version with the fix, or a later one. 2.10 is later than 2.9."
    </p>
    <p>
      <b>"A guess"</b>
      " is a version that was read from a sentence, or from a line that has other words or is doubtful. It reopens nothing until you open its card and confirm it."
    </p>
    <p>
      <b>"Replies"</b>
      " are owed to a fixed bug's reporters: \"Please update\" if they only gave older versions, and otherwise \"Which version?\". If it's open again, those who were told, or who saw it come back, are owed \"Not fixed\". Open a card, or the count in the top bar, and copy a group's message and its addresses, which go in Bcc. Send it from your own mail, and then mark it as sent."
    </p>
    <shortcuts.Sheet commands={commands}/>
    <p class="muted">"The board is saved in this browser, and is sent nowhere."</p>
    <footer><button class="primary" on.click={@is_open = false}>"Got it"</button></footer>
  </dialog.Dialog>
}
