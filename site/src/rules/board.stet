// The board keeps every report by itself. A merge only notes which card a report has joined, so
// there's nothing to rebuild when the cards are separated.
import json { Json }
import ./card { Card, Report, Stage, Status }
import ./version { Version }

// A report, with the title and status of its own card. Those lie unused while it's merged.
pub data Entry {
  report: Report,
  title: Text,
  status: Status = Status {},
  // The card that it joined, the card that that one joined, and so on.
  joined: List<Int> = [],
}

pub fn Entry.card_id(self) -> Int { @joined.last() else @report.id }

pub type Board { pub readonly entries: Map<Int, Entry> = Map(), next_id: Int = 1 }
  claim every id, entry in @entries { entry.report.id == id and id < @next_id }
  // No report is lost on a card that isn't on the board.
  claim every _, entry in @entries {
    @entries.get(entry.card_id()) is some(lead) and lead.joined.is_empty()
  }
  // Nothing changes a report's text, and only deleting a card takes a report away.
  claim every method except [delete] { keeps_texts(old @entries, @entries) }

pub Board is Json

spec fn keeps_texts(before: Map<Int, Entry>, after: Map<Int, Entry>) -> Bool {
  every id, was in before {
    after.get(id) is some(now) and now.report.text == was.report.text
  }
}

pub fn Board.new() -> Board { Board {} }

pub fn Board.has_card(self, id: Int) -> Bool {
  @entries.get(id) is some(entry) and entry.joined.is_empty()
}

pub fn Board.card(self, id: Int) -> Card? {
  claim (result is not none) == @has_card(id)
  claim if result is some(found) {
    every _, entry in @entries { found.reports.has(entry.report) == (entry.card_id() == id) }
  }

  if not @has_card(id) { return none }
  lead = try @entries.get(id)
  var reports = List<Report>()
  for _, entry in @entries {
    if entry.card_id() == id { reports.push(entry.report) }
  }

  Card { id, title: lead.title, status: lead.status, reports }
}

pub fn Board.cards(self) -> List<Card> { @entries.keys().filter_map(id => @card(id)) }

// Puts a report in the inbox, on a card of its own, and returns its number.
pub fn Board.add(edit self, report: Report, title: Str) -> ignorable Int {
  claim not (old @entries).has(result)
  claim @entries.get(result) == Entry { report: Report { ..report, id: result }, title }
  claim every id, was in old @entries { @entries.get(id) == was }

  id = @next_id
  @entries[id] = Entry { report: Report { ..report, id }, title }
  @next_id += 1
  id
}

// Returns the number of the combined card, or none unless these are two cards.
pub fn Board.merge(edit self, dropped: Int, target: Int) -> ignorable Int? {
  claim (result is not none)
    == (dropped != target and old @has_card(dropped) and old @has_card(target))
  claim if result is none { identical(self, old self) }
  claim if result is some(kept) {
    every id, was in old @entries {
      @entries.get(id) is some(now)
        and now.report == was.report
        and now.status == was.status
        and now.card_id()
          == if was.card_id() == dropped or was.card_id() == target { kept } else { was.card_id() }
    }
  }

  if dropped == target { return none }
  is_reversed = (try @card(dropped)).outlasts(try @card(target))
  (joining, survivor) = if is_reversed { (target, dropped) } else { (dropped, target) }
  for _, edit entry in @entries {
    if entry.card_id() == joining { entry.joined.push(survivor) }
  }

  survivor
}

// Undoes the merge that took this card off the board. It comes back with the reports that it had.
pub fn Board.split_off(edit self, id: Int) {
  claim @has_card(id) == (old @entries).has(id)

  if not @entries.has(id) { return }
  for _, edit entry in @entries {
    if entry.report.id == id {
      entry.joined.clear()
    } else if entry.joined.find(id) is some(at) {
      entry.joined.truncate(at + 1)
    }
  }
}

// Gives each of a card's reports its own card again.
pub fn Board.separate(edit self, card_id: Int) {
  claim every id, was in old @entries {
    @entries.get(id) == if was.card_id() == card_id { Entry { ..was, joined: [] } } else { was }
  }

  for _, edit entry in @entries {
    if entry.card_id() == card_id { entry.joined.clear() }
  }
}

pub fn Board.delete(edit self, card_id: Int) {
  claim every id, was in old @entries {
    if was.card_id() == card_id { not @entries.has(id) } else { @entries.get(id) == was }
  }

  @entries.retain((_, entry) => entry.card_id() != card_id)
}
