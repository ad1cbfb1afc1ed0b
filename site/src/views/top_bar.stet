import icons { Icon }
import ../rules/owed
import ../state
import ../wording
import ./board_menu { BoardMenu }
import ./help
import ./reply_list

pub view TopBar(edit query: Text) {
  live reports = state.board.entries.size.with_noun("report", "reports")
  live returned = state.cards.count(bug => bug.has_come_back())
  live doubted = state.cards.count(bug => bug.may_be_back())

  <header>
    <img src="/icon.svg" alt="" width="30" height="30"/>
    <hgroup>
      <h1>"Bug Triage Board"</h1>
      <p class="totals">
        "{@reports} on {state.cards.size.with_noun("card", "cards")}"
        if @returned > 0 {
          <span class="wide-only">" · " <span class="danger">"{@returned} came back"</span></span>
        }
        if @doubted > 0 {
          <span class="wide-only">" · " <span class="warning">"{@doubted} may be back"</span></span>
        }
      </p>
    </hgroup>
    <div class="finders">
      <input
        id="search"
        class="search"
        type="search"
        aria-label="Search"
        placeholder="Search words, people or #12"
        value={edit @query}
      />
      <button id="replies-owed" aria-haspopup="dialog" on.click={reply_list.open()}>
        <Icon name={icons.mail}/>{wording.replies_owed(owed.count(state.owed_groups))}
      </button>
    </div>
    <button
      class="ghost icon"
      aria-label="Undo"
      data-tip="Undo"
      disabled={not state.can_undo}
      on.click={state.undo_change()}
    >
      <Icon name={icons.undo_2}/>
    </button>
    <button
      class="ghost icon"
      aria-label="Redo"
      data-tip="Redo"
      disabled={not state.can_redo}
      on.click={state.redo_change()}
    >
      <Icon name={icons.redo_2}/>
    </button>
    <button class="ghost icon" aria-label="Help" data-tip="How it works" on.click={help.open()}>
      <Icon name={icons.circle_question_mark}/>
    </button>
    <BoardMenu/>
  </header>
}
