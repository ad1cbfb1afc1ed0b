import browser
import widgets/dialog
import widgets/toasts
import widgets/tooltips
import ./copying { BrowserClipboard, Copying }
import ./state
import ./views/board_menu { SampleNotice }
import ./views/carrying { Carried }
import ./views/columns { Columns }
import ./views/comparison { Comparison }
import ./views/details { Details }
import ./views/help { Help }
import ./views/intake
import ./views/moving { FixQuestion }
import ./views/reply_list { ReplyList }
import ./views/top_bar { TopBar }

with Copying = BrowserClipboard {}

// This doesn't use router.ask_before_leaving, which has dialog.confirm decline to open a board.
fn guard_unsaved_work() {
  window.on_beforeunload(leaving => if state.is_unsaved or intake.has_draft {
    leaving.prevent_default()
  })
}

view Page() {
  var query = ""

  <div
    class="app"
    on.mount={guard_unsaved_work()}
    on.keydown={help.press(event)}
    on.paste={
      if not event.in_text_field {
        event.prevent_default()
        intake.receive(event.text)
      }
    }
  >
    <TopBar query={edit @query}/>
    <SampleNotice/>
    <Columns query={edit @query}/>
    <Carried/>
    <Details/>
    <ReplyList/>
    <Comparison/>
    <FixQuestion/>
    <Help/>
    <dialog.ConfirmDialog/>
    <toasts.ToastList/>
    <tooltips.Tooltips/>
  </div>
}
