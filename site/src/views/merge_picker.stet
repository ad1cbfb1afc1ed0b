// Finds any other card to merge with, for a duplicate that wasn't suggested.
import widgets/combobox { Combobox }
import ../rules/card { Card }
import ../rules/listing
import ../state
import ./comparison

const max_options = 8

pub view MergePicker(bug: Card) {
  var query = ""
  live others = state.cards.filter(other => other.id != bug.id and listing.matches(other, @query))

  <Combobox
    aria-label="Merge with another card"
    placeholder="Merge with another card…"
    no_options="No other card matches."
    mode={:auto_highlight}
    text={@query}
    options={@others.first_items(max_options)}
    on.input={@query = value}
    on.pick={
      comparison.open(bug.id, value.id)
      @query = ""
    }
  >
    view row(other) { "#{other.id} {other.title}" }
  </Combobox>
}
