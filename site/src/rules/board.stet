// The board keeps every report by itself. A merge only notes which card a report has joined, and
// which fix came with it, so there's nothing to rebuild when the cards are separated.
import json { Json }
import ./card { Card, Report, Roles, Stage, Status, combined_status, is_new, is_old }
import ./reply { Sent }
import ./reporters { Reporter }
import ./version { Version }

// A fix that came to a card in a merge. Its lender is the report whose card was first given it, and
// the card that has taken it on is its host. It's only lent, since it leaves when its lender does.
pub data TakenFix { fix: Version, lender: Int }

// Saved boards call the lender "from".
pub TakenFix is Json { lender as "from" }

// A report, with the title and status of its own card. Those lie unused while it's merged.
pub data Entry {
  report: Report,
  title: Text,
  status: Status = Status {},
  // The card that it joined, the card that that one joined, and so on.
  joined: List<Int> = [],
  // The reports that someone has said are of a different bug.
  unlike: List<Int> = [],
  // The last of these stands in for the card's own fix, and the others wait for it to be split off.
  taken: List<TakenFix> = [],
}

pub fn Entry.shown_status(self) -> Status {
  if @taken.last() is some(last) { Status { ..@status, fix: last.fix } } else { @status }
}

// Who would be the lender if another card took on this one's fix.
pub fn Entry.fix_lender(self) -> Int { @taken.last()?.lender else @report.id }

// What a card has taken on once another has brought it a fix, which may be the one that `counts`.
fn Entry.taken_with(self, brought: TakenFix, counts: Bool) -> List<TakenFix> {
  claim every taken in result { taken == brought or @taken.has(taken) }
  claim result.last() == if counts { brought } else { @taken.last() }
  claim result.filter(it => it.lender != brought.lender)
    == @taken.filter(it => it.lender != brought.lender)

  if counts { return @taken + [brought] }

  // A card's own fix is never split off, so one that's no later has nothing to wait for.
  if @status.fix is some(own) and not own.is_earlier_fix(brought.fix) { return @taken }
  at = @taken.find_where(other => not other.fix.is_earlier_fix(brought.fix)) else return @taken
  @taken[..at] + [brought] + @taken[at..]
}

pub fn Entry.card_id(self) -> Int { @joined.last() else @report.id }

// Whether a report goes along when the card `id` is split off.
pub spec fn goes_with(entry: Entry, id: Int) -> Bool {
  entry.report.id == id or entry.joined.has(id)
}

// How many of its merges a report keeps when the card `id` is split off.
pub fn Entry.merges_below(self, id: Int) -> Int {
  claim 0 <= result <= @joined.size

  if @report.id == id { return 0 }
  if @joined.find(id) is some(at) { at + 1 } else { @joined.size }
}

pub type Board { pub readonly entries: Map<Int, Entry> = Map(), next_id: Int = 1 }
  claim every id, entry in @entries { entry.report.id == id and id < @next_id }
  // No report is lost on a card that isn't on the board.
  claim every _, entry in @entries {
    @entries.get(entry.card_id()) is some(lead) and lead.joined.is_empty()
  }
  // A report goes wherever the card that it joined goes.
  claim every _, entry in @entries {
    every at in 0..entry.joined.size {
      @entries.get(entry.joined[at]) is some(host) and host.joined == entry.joined[at + 1..]
    }
  }
  // A card only has a fix that it took on while the card that brought it is still merged with it.
  claim every id, entry in @entries {
    every taken in entry.taken {
      @entries.get(taken.lender) is some(lender) and lender.joined.has(id)
    }
  }
  // Nothing changes a report's text, and only deleting a card takes a report away.
  claim every method except [delete] { keeps_texts(old @entries, @entries) }
  // No report appears by itself, and a deleted one's number isn't given out again.
  claim every method except [add] {
    every id, _ in @entries { (old @entries).has(id) }
  }
  claim every method { @next_id >= old @next_id }
  // Whatever methods are added, only a person's move, merge, split or correction decides where a
  // bug stands.
  claim every method except [delete, move] {
    every id, was in old @entries { @entries.get(id)?.status == was.status }
  }
  claim every method except [delete, move, merge, take_on, split_off, give_back_fixes, separate] {
    every id, was in old @entries { @entries.get(id)?.taken == was.taken }
  }
  claim every method except [delete, correct_reporter, state_version] {
    every id, was in old @entries {
      @entries.get(id) is some(now) and now.report == Report { ..was.report, sent: now.report.sent }
    }
  }
  // Only a marking changes what's noted on a report, so its notes go wherever it goes.
  claim every method except [delete, note_sent] {
    every id, was in old @entries { @entries.get(id)?.report.sent == was.report.sent }
  }

pub Board is Json

spec fn keeps_texts(before: Map<Int, Entry>, after: Map<Int, Entry>) -> Bool {
  every id, was in before {
    after.get(id) is some(now) and now.report.text == was.report.text
  }
}

pub fn Board.new() -> Board { Board {} }

pub fn Board.has_card(self, id: Int) -> Bool {
  @entries.get(id) is some(entry) and entry.joined.is_empty()
}

// The card that a report is on.
pub fn Board.card_of(self, id: Int) -> Int? { @entries.get(id)?.card_id() }

pub fn Board.card(self, id: Int) -> Card? {
  claim (result is not none) == @has_card(id)
  claim if result is some(found) {
    every _, entry in @entries { found.reports.has(entry.report) == (entry.card_id() == id) }
  }

  claim if result is some(found) {
    found.id == id
      and found.title == @entries.get(id)?.title
      and found.status == @entries.get(id)?.shown_status()
      and every report in found.reports { @entries.get(report.id)?.report == report }
  }

  claim if result is some(found) { found.reports.all_distinct(report => report.id) }

  if not @has_card(id) { return none }
  lead = try @entries.get(id)
  var reports = List<Report>()
  for _, entry in @entries {
    if entry.card_id() == id { reports.push(entry.report) }
  }

  Card { id, title: lead.title, status: lead.shown_status(), reports }
}

pub fn Board.cards(self) -> List<Card> {
  claim every id, _ in @entries {
    if @card(id) is some(found) { result.has(found) }
  }

  claim every listed in result { @card(listed.id) == listed }
  claim result.all_distinct(listed => listed.id)

  @entries.keys().filter_map(id => @card(id))
}

// Puts a report in the inbox, on a card of its own, and returns its number.
pub fn Board.add(edit self, report: Report, title: Str) -> ignorable Int {
  claim not (old @entries).has(result)
  claim @entries.get(result) == Entry { report: Report { ..report, id: result }, title }
  claim every id, was in old @entries { @entries.get(id) == was }
  claim @entries.size == (old @entries).size + 1 and result == old @next_id

  id = @next_id
  @entries[id] = Entry { report: Report { ..report, id }, title }
  @next_id += 1
  id
}

// Returns the number of the combined card, or none unless these are two cards.
pub fn Board.merge(edit self, dropped: Int, target: Int) -> ignorable Int? {
  claim (result is not none)
    == (dropped != target and old @has_card(dropped) and old @has_card(target))
  claim if result is none { identical(self, old self) }
  claim if old @card(dropped) is some(held)
      and old @card(target) is some(under)
      and dropped != target {
    result == if held.outlasts(under) { dropped } else { target }
  }

  claim if result is some(kept) {
    joining = if kept == target { dropped } else { target }
    every id, was in old @entries {
      @entries.get(id) is some(now)
        and now == Entry { ..was, joined: now.joined, taken: now.taken }
        and (id == kept or now.taken == was.taken)
        and if was.card_id() == joining {
          now.joined == was.joined + [kept]
        } else {
          now.joined == was.joined
        }
    }
  }

  claim if result is some(kept)
      and old @card(dropped) is some(held)
      and old @card(target) is some(under) {
    @entries.get(kept)?.shown_status() == combined_status(held, under)
  }

  // All that the kept card can gain is the other's fix.
  claim if result is some(kept)
      and (old @entries).get(kept) is some(was)
      and (old @entries).get(if kept == target { dropped } else { target }) is some(joining) {
    @entries.get(kept)?.taken.filter(it => it.lender != joining.fix_lender())
      == was.taken.filter(it => it.lender != joining.fix_lender())
  }

  if dropped == target { return none }
  (held, under) = (try @card(dropped), try @card(target))
  roles = Roles(held, under)
  (kept, joining) = (roles.kept.id, roles.joining.id)
  lender = @entries[joining].fix_lender()
  proof the_lender_is_on_the_card(self, joining)
  spec had = @entries[kept].taken
  @join(joining, kept)
  prove @entries[kept].taken == had
  if roles.joining.shown_fix() is some(fix) {
    @take_on(kept, TakenFix { fix, lender }, counts: roles.deciding.id == joining)
  }

  prove @entries[kept].taken.filter(it => it.lender != lender)
    == had.filter(it => it.lender != lender)
  kept
}

fn Board.join(edit self, joining: Int, kept: Int) {
  proved require joining != kept and @has_card(kept) and @has_card(joining)
  claim every id, was in old @entries {
    @entries.get(id) is some(now)
      and now == Entry { ..was, joined: now.joined }
      and if was.card_id() == joining {
        now.joined == was.joined + [kept]
      } else {
        now.joined == was.joined
      }
  }

  for _, edit entry in @entries {
    if entry.card_id() == joining { entry.joined.push(kept) }
  }
}

fn Board.take_on(edit self, id: Int, brought: TakenFix, counts: Bool) {
  proved require @entries.get(brought.lender) is some(lender) and lender.joined.has(id)
  claim every other, was in old @entries {
    @entries.get(other)
      == if other == id { Entry { ..was, taken: was.taken_with(brought, counts) } } else { was }
  }

  if edit @entries.get(id) is some(entry) { entry.taken = entry.taken_with(brought, counts) }
}

// Undoes the merge that took this card off the board. It comes back with the reports that it had.
pub fn Board.split_off(edit self, id: Int) {
  claim @has_card(id) == (old @entries).has(id)
  claim every other, was in old @entries {
    @entries.get(other) is some(now)
      and now == Entry { ..was, joined: now.joined, taken: now.taken }
      and now.joined == was.joined[..was.merges_below(id)]
  }

  claim every other, was in old @entries {
    @entries.get(other)?.taken == taken_after_split(old @entries, was, id)
  }

  claim every other, was in old @entries {
    @card_of(other) == if goes_with(was, id) { id } else { was.card_id() }
  }

  @give_back_fixes(id)
  spec before = @entries
  prove every _, entry in @entries {
    every at in 0..entry.merges_below(id) {
      @entries.get(entry.joined[at]) is some(host)
        and host.merges_below(id) == entry.merges_below(id) - at - 1
    }
  }

  for _, edit entry in @entries { entry.joined.truncate(entry.merges_below(id)) }
  prove every other, was in before {
    @entries.get(other) is some(now) and now.joined == was.joined[..was.merges_below(id)]
  }

  prove every other, now in @entries {
    before.get(other) is some(was)
      and now.joined == was.joined[..was.merges_below(id)]
      and now.taken == was.taken
  }
}

// A fix leaves a card just when the report that it came from does.
pub spec fn taken_after_split(entries: Map<Int, Entry>, host: Entry, id: Int) -> List<TakenFix> {
  if goes_with(host, id) { return host.taken }
  host.taken.filter(
    taken => entries.get(taken.lender) is some(lender) and not goes_with(lender, id)
  )
}

fn Board.give_back_fixes(edit self, id: Int) {
  claim every other, was in old @entries {
    @entries.get(other) == Entry { ..was, taken: taken_after_split(old @entries, was, id) }
  }

  claim every other, host in @entries {
    every taken in host.taken {
      @entries.get(taken.lender) is some(lender)
        and lender.joined[..lender.merges_below(id)].has(other)
    }
  } by {
    a_lender_follows_its_host(self, host, taken, id)
  }

  prove every _, host in @entries {
    fixes_kept(@entries, host, id) == taken_after_split(@entries, host, id)
  } by {
    a_split_keeps_the_fixes_that_stay(self, host, id)
  }

  before = copy @entries
  for _, edit entry in @entries { entry.taken = fixes_kept(before, entry, id) }
}

fn fixes_kept(entries: Map<Int, Entry>, host: Entry, id: Int) -> List<TakenFix> {
  host.taken.filter(
    taken => entries.get(taken.lender) is some(lender)
      and lender.joined[..lender.merges_below(id)].has(host.report.id)
  )
}

// Gives each of a card's reports its own card again.
pub fn Board.separate(edit self, card_id: Int) {
  claim every id, was in old @entries {
    @entries.get(id)
      == if was.card_id() == card_id { Entry { ..was, joined: [], taken: [] } } else { was }
  }

  for _, edit entry in @entries {
    if entry.card_id() == card_id {
      entry.joined.clear()
      entry.taken.clear()
    }
  }
}

pub fn Board.delete(edit self, card_id: Int) {
  claim every id, was in old @entries {
    if was.card_id() == card_id { not @entries.has(id) } else { @entries.get(id) == was }
  }

  prove every _, entry in @entries {
    every taken in entry.taken { @card_of(taken.lender) == entry.card_id() }
  } by {
    a_lender_follows_its_host(self, entry, taken, card_id)
  }

  @entries.retain((_, entry) => entry.card_id() != card_id)
}

pub type Refusal = no_such_card | needs_fix | seen_since(Report)

// Closing a card takes a fix that's later than every version stated on it. One that's closed
// already may keep the fix that it has.
pub fn Board.move(edit self, id: Int, stage: Stage, fix: Version? = none) {
  claim if fails {
    identical(self, old self)
  } else {
    @card(id) is some(moved) and moved.stage() == stage
  }

  // Only a stated version gets a fix refused.
  claim if old @card(id) is some(bug) and fix is some(given) and stage.is_closed {
    (if every report in bug.reports { is_old(report, given) } { succeeds })
      and (if any report in bug.reports { is_new(report, given) } { fails })
  }

  // So any card can go to an open column.
  claim succeeds == (old @card(id) is some(bug) and (not stage.is_closed or can_close(bug, fix)))

  // Nothing changes but this card's status.
  claim every other, was in old @entries {
    @entries.get(other) is some(now)
      and now
        == if other == id { Entry { ..was, status: now.status, taken: now.taken } } else { was }
  }

  claim if succeeds and old @card(id) is some(bug) and @card(id) is some(moved) {
    moved.status.stage == stage
      and if stage.is_closed {
        moved.status.fix == if fix is none { bug.status.fix } else { fix }
      } else {
        moved.status.fix
          == if bug.has_come_back() or bug.may_be_back() { bug.status.fix } else { none }
      }
  }

  // A fix that was taken on never becomes the card's own, and one that's typed replaces it.
  claim if succeeds and (old @entries).get(id) is some(was) and @entries.get(id) is some(now) {
    if stage.is_closed or now.shown_status().fix is none {
      now.taken.is_empty()
    } else {
      now.taken == was.taken and now.status.fix == was.status.fix
    }
  }

  // Only a new fix can hide that a bug came back, or that it may have.
  claim if old @card(id) is some(bug) and @card(id) is some(moved) and fix is none {
    moved.has_come_back() == bug.has_come_back() and moved.may_be_back() == bug.may_be_back()
  }

  found = @card(id) else fail Refusal.no_such_card
  status = status_after_move(found, stage, fix)
  edit entry = @entries.get(id) else panic("a card has an entry")
  if status.fix is not none and not stage.is_closed {
    // A fix that's only remembered doesn't become the card's own, so it can still be split off.
    entry.status.stage = stage
  } else {
    entry.status = status
    entry.taken.clear()
  }
}

spec fn can_close(bug: Card, new_fix: Version?) -> Bool {
  fix = new_fix else return bug.stage().is_closed
  every report in bug.reports { not is_new(report, fix) }
}

fn status_after_move(moved: Card, stage: Stage, new_fix: Version?) -> Status {
  // A fix that failed, or may have, is worth remembering, but one that a person takes back isn't.
  if not stage.is_closed {
    is_in_doubt = moved.has_come_back() or moved.may_be_back()
    return Status { stage, fix: if is_in_doubt { moved.status.fix } else { none } }
  }

  fix = (if new_fix is none { moved.standing_fix() } else { new_fix }) else fail Refusal.needs_fix
  if moved.reports.first_where(report => report.disproves(fix)) is some(report) {
    fail Refusal.seen_since(report)
  }

  Status { stage, fix }
}

pub fn Board.rename(edit self, id: Int, title: Str) {
  claim every other, was in old @entries {
    @entries.get(other) == if other == id { Entry { ..was, title } } else { was }
  }

  if edit @entries.get(id) is some(entry) { entry.title = title }
}

pub fn Board.correct_reporter(edit self, id: Int, reporter: Reporter?) {
  // Nothing else changes, so no guess is confirmed.
  claim every other, was in old @entries {
    @entries.get(other)
      == if other == id { Entry { ..was, report: Report { ..was.report, reporter } } } else { was }
  }

  if edit @entries.get(id) is some(entry) { entry.report.reporter = reporter }
}

// Takes a person's word for a report's version, in place of whatever was read from its text.
pub fn Board.state_version(edit self, id: Int, stated: Version?) {
  claim every other, was in old @entries {
    @entries.get(other)
      == if other == id {
        Entry { ..was, report: Report { ..was.report, stated, guessed: none } }
      } else {
        was
      }
  }

  if edit @entries.get(id) is some(entry) {
    entry.report = Report { ..entry.report, stated, guessed: none }
  }
}

pub fn Board.tell_apart(edit self, id: Int, other_id: Int) {
  claim every own, was in old @entries {
    @entries.get(own) is some(now) and now == Entry { ..was, unlike: now.unlike }
  }

  // Each of the two is ruled out for the other, and no other pair is ruled out or let back in.
  claim every own, was in old @entries {
    every other: Int {
      is_the_pair = (own, other) == (id, other_id) or (own, other) == (other_id, id)
      @entries.get(own)?.unlike.has(other) == (was.unlike.has(other) or is_the_pair)
    }
  }

  if edit @entries.get(id) is some(entry) { entry.unlike.push_unique(other_id) }
  if edit @entries.get(other_id) is some(entry) { entry.unlike.push_unique(id) }
}

// The order of the latest marking that's noted anywhere, or 0 if there's none.
pub fn Board.last_marking(self) -> Int {
  claim every _, entry in @entries {
    every note in entry.report.sent { note.order <= result }
  }

  var latest = 0
  for _, entry in @entries {
    for note in entry.report.sent { latest = max(latest, note.order) }
  }

  latest
}

// The note takes the place of the report's earlier one for that address.
pub fn Board.note_sent(edit self, id: Int, note: Sent) {
  claim every other, was in old @entries {
    sent = was.report.sent.filter(it => it.address != note.address) + [note]
    @entries.get(other) is some(now)
      and now == Entry { ..was, report: Report { ..was.report, sent: now.report.sent } }
      and now.report.sent == if other == id { sent } else { was.report.sent }
  }

  if edit @entries.get(id) is some(entry) {
    entry.report.sent.retain(it => it.address != note.address)
    entry.report.sent.push(note)
  }
}

// The rest are lemmas about lenders, for the proofs of merging, splitting and deleting.

// What a split at `id` means for a card, and for a report that brought it a fix.
pub proof fn a_lender_follows_its_host(bugs: Board, host: Entry, taken: TakenFix, id: Int) {
  require bugs.entries.get(host.report.id) == host and host.taken.has(taken)
  claim bugs.entries.get(taken.lender) is some(lender) and lender.card_id() == host.card_id()
  claim if bugs.entries.get(taken.lender) is some(lender) and goes_with(host, id) {
    lender.joined[..lender.merges_below(id)].has(host.report.id)
  }

  claim if bugs.entries.get(taken.lender) is some(lender) and goes_with(lender, id) {
    goes_with(host, id)
      or (bugs.entries.get(id) is some(split) and split.joined.has(host.report.id))
  }
}

pub proof fn the_lender_is_on_the_card(bugs: Board, id: Int) {
  require bugs.has_card(id)
  claim bugs.card_of(bugs.entries[id].fix_lender()) == id
}

pub proof fn a_split_elsewhere_takes_no_fix(bugs: Board, host: Entry, id: Int) {
  require bugs.entries.get(host.report.id) == host
  require not (bugs.entries.get(id) is some(split) and split.joined.has(host.report.id))
  claim taken_after_split(bugs.entries, host, id) == host.taken
}

proof fn a_split_keeps_the_fixes_that_stay(bugs: Board, host: Entry, id: Int) {
  require bugs.entries.get(host.report.id) == host
  claim fixes_kept(bugs.entries, host, id) == taken_after_split(bugs.entries, host, id)

  prove every taken in host.taken {
    bugs.entries.get(taken.lender) is some(lender)
      and lender.joined[..lender.merges_below(id)].has(host.report.id)
        == (goes_with(host, id) or not goes_with(lender, id))
  }
}
