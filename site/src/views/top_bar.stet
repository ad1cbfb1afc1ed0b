import icons { Icon }
import ../state

pub view TopBar(edit query: Text) {
  live reports = state.board.entries.size.with_noun("report", "reports")
  live returned = state.cards.count(bug => bug.has_come_back())

  <header>
    <img src="/icon.svg" alt="" width="30" height="30"/>
    <hgroup>
      <h1>"Bug Triage Board"</h1>
      <p class="totals">
        "{@reports} on {state.cards.size.with_noun("card", "cards")}"
        if @returned > 0 { " · " <span class="danger">"{@returned} came back"</span> }
      </p>
    </hgroup>
    <div class="input search">
      <Icon name={icons.search}/>
      <input
        id="search"
        type="search"
        aria-label="Search"
        placeholder="Search words, people or #12"
        value={edit @query}
      />
    </div>
  </header>
}
