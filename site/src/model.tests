// A slow, plain board, written from README.md, for drawn histories to be compared with. It uses
// none of the rules' functions: a merge is a link to a parent, and a version's order is a column.
import ./rules/card { Stage }

type Label = bare | beta | numbered | platform

pub table Build | written: Str  | rank: Int | label: Label {
  v2_8          | "2.8"         | 1         | :bare
  v2_9          | "2.9"         | 2         | :bare
  v2_10_beta    | "2.10-beta"   | 3         | :beta
  v2_10         | "2.10"        | 3         | :bare
  v2_10_0       | "2.10.0"      | 3         | :bare
  v2_10_4512    | "2.10.0+4512" | 3         | :numbered
  v2_10_x64     | "2.10-x64"    | 3         | :platform
  v2_11         | "2.11"        | 4         | :bare
  v10           | "10.0"        | 5         | :bare
}

// These two are for builds that have the same numbers.
table includes(seen: Label, fix: Label) -> Bool {
  :bare or :numbered | :bare or :beta => true
  _                  | _              => seen == fix
}

fn follows(fix: Label, other: Label) -> Bool { fix is :bare | :numbered and other == :beta }

// `person` is who signed, if the signature is all there is to go by.
pub table Signer | signature: Str    | person: Str {
  nobody         | ""                | ""
  ana            | "Ana <ana@x.org>" | "Ana of x"
  ana_by_address | "ANA@x.org"       | "Ana of x"
  other_ana      | "Ana <ana@y.org>" | "Ana of y"
  some_ana       | "ana"             | "an Ana"
  bo             | "Bo"              | "Bo"
}

pub data Note {
  id: Int,
  text: Text,
  title: Text,
  signer: Signer,
  build: Build?,
  is_guess: Bool,
  stage: Stage = :inbox,
  fix: Build? = none,
  // The reports whose fixes it has taken on. The last one's is the one that it's judged by.
  lenders: List<Int> = [],
  parent: Int? = none,
  unlike: List<Int> = [],
}

pub data Model { notes: Map<Int, Note> = Map(), next_id: Int = 1 }

pub fn Model.note(self, id: Int) -> edit Note { @notes.get(id) else panic("no such report") }

pub fn Model.card_of(self, id: Int) -> Int {
  if @note(id).parent is some(parent) { @card_of(parent) } else { id }
}

pub fn Model.cards(self) -> List<Int> { @notes.keys().filter(id => @card_of(id) == id) }

pub fn Model.notes_on(self, id: Int) -> List<Note> {
  @notes.values().filter(note => @card_of(note.id) == id)
}

pub fn Model.people(self, id: Int) -> Int {
  var signers = @notes_on(id).map(note => note.signer).filter(signer => signer != :nobody)
  if signers.has(:ana) or signers.has(:other_ana) { signers.retain(signer => signer != :some_ana) }
  Set.of(signers.map(signer => "{signer.person}")).size
}

fn Model.was_seen_with(self, id: Int, fix: Build?, is_guess: Bool) -> Bool {
  fixed = fix else return false
  builds = @notes_on(id).filter(note => note.is_guess == is_guess).filter_map(note => note.build)
  builds.any(
    seen => seen.rank > fixed.rank
      or (seen.rank == fixed.rank and includes(seen.label, fixed.label))
  )
}

fn Model.fix_owner(self, id: Int) -> Int { @note(id).lenders.last() else id }

fn Model.fix(self, id: Int) -> Build? { @note(@fix_owner(id)).fix }

pub fn Model.refuses(self, id: Int, fix: Build?) -> Bool { @was_seen_with(id, fix, false) }

pub fn Model.is_back(self, id: Int) -> Bool { @refuses(id, @fix(id)) }

pub fn Model.may_be_back(self, id: Int) -> Bool {
  not @is_back(id) and @was_seen_with(id, @fix(id), true)
}

pub fn Model.column(self, id: Int) -> Stage {
  if @note(id).stage is :fixed | :verified and @is_back(id) { :confirmed } else { @note(id).stage }
}

pub fn Model.is_closed(self, id: Int) -> Bool { @column(id) is :fixed | :verified }

pub fn Model.shown_fix(self, id: Int) -> Build? {
  if @is_closed(id) or @is_back(id) or @may_be_back(id) { @fix(id) } else { none }
}

pub fn text_of(id: Int, signer: Signer, build: Build?, is_guess: Bool) -> Text {
  var text = "Subject: Bug{id}\n"
  if signer != :nobody { text.add("From: {signer.signature}\n") }
  if build is some(seen) {
    text.add("{if is_guess { "I'm on" } else { "Version:" }} {seen.written}\n")
  }

  text + "\n\t<b>\"é\\n\" 💥  \n"
}

pub fn Model.add(edit self, signer: Signer, build: Build?, is_guess: Bool) {
  id = @next_id
  text = text_of(id, signer, build, is_guess)
  @notes[id] = Note {
    id,
    text,
    title: "Bug{id}",
    signer,
    build,
    is_guess: is_guess and build is not none,
  }

  @next_id += 1
}

fn is_later(fix: Build?, other_fix: Build?) -> Bool {
  (some(own), some(theirs)) = (fix, other_fix) else return false
  own.rank > theirs.rank or (own.rank == theirs.rank and follows(own.label, theirs.label))
}

fn Model.wins_by_fix(self, id: Int, other: Int) -> Bool {
  if @is_closed(other) and not @is_closed(id) {
    if not @is_back(id) or @column(id) != :confirmed { return false }
  }

  is_later(@shown_fix(id), @shown_fix(other))
}

fn Model.progress(self, id: Int) -> (Int, Bool, Bool) {
  (Int(@column(id)), @is_back(id), @may_be_back(id) and not @is_closed(id))
}

pub fn Model.merge(edit self, dropped: Int, target: Int) {
  // A trial merge tells whether the bug stays closed, and settles ties.
  is_reversed = (@wins_by_fix(dropped, target), @progress(dropped))
    > (@wins_by_fix(target, dropped), @progress(target))
  (first, second) = if is_reversed { (dropped, target) } else { (target, dropped) }
  var trial = copy self
  trial.note(second).parent = first
  if trial.is_closed(first) {
    @note(second).parent = first
    return
  }

  (ahead, behind) = (@shown_fix(first), @shown_fix(second))
  judge = if is_later(behind, ahead) or (ahead is none and behind is not none) {
    second
  } else {
    first
  }

  kept = if [first, second].filter(id => @column(id) == :fixing) is [only] { only } else { judge }
  joining = if kept == first { second } else { first }
  if @shown_fix(joining) is some(fix) {
    lender = @fix_owner(joining)
    if judge == joining {
      @note(kept).lenders.push(lender)
    } else if @note(kept).fix is none or is_later(fix, @note(kept).fix) {
      next = @note(kept).lenders.find_where(id => not is_later(fix, @note(id).fix))
      if next is some(at) { @note(kept).lenders.insert(at, lender) }
    }
  }

  @note(joining).parent = kept
}

pub fn Model.move(edit self, id: Int, stage: Stage) {
  if stage is not (:fixed | :verified) and not @is_back(id) and not @may_be_back(id) {
    @note(id).fix = none
    @note(id).lenders = []
  }

  @note(id).stage = stage
}

pub fn Model.close(edit self, id: Int, stage: Stage, fix: Build) {
  if @refuses(id, fix) { return }
  @note(id).stage = stage
  @note(id).fix = fix
  @note(id).lenders = []
}

pub fn Model.split_off(edit self, id: Int) {
  @note(id).parent = none
  for note in @notes.values() {
    @note(note.id).lenders = note.lenders.filter(lender => @card_of(lender) == @card_of(note.id))
  }
}

pub fn Model.separate(edit self, id: Int) {
  for note in @notes_on(id) { @split_off(note.id) }
}

pub fn Model.delete(edit self, id: Int) {
  gone = @notes_on(id)
  @notes.retain((_, note) => not gone.has(note))
}
