import ./views/columns { Columns }
import ./views/top_bar { TopBar }

view Page() {
  var query = ""

  <div class="app">
    <TopBar query={edit @query}/>
    <Columns query={@query}/>
  </div>
}
