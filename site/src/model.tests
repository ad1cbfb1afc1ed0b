// A slow, plain board, written from README.md, for drawn histories to be compared with. It uses
// none of the rules' functions: a merge is a link to a parent, and a version's order is a column.
import ./rules/card { Stage }
import ./rules/reply { Kind }

type Label = bare | beta | numbered | platform

pub table Build | written: Str  | rank: Int | label: Label {
  v2_8          | "2.8"         | 1         | :bare
  v2_9          | "2.9"         | 2         | :bare
  v2_10_beta    | "2.10-beta"   | 3         | :beta
  v2_10         | "2.10"        | 3         | :bare
  v2_10_0       | "2.10.0"      | 3         | :bare
  v2_10_4512    | "2.10.0+4512" | 3         | :numbered
  v2_10_x64     | "2.10-x64"    | 3         | :platform
  v2_11         | "2.11"        | 4         | :bare
  v10           | "10.0"        | 5         | :bare
}

// These two are for builds that have the same numbers.
table includes(seen: Label, fix: Label) -> Bool {
  :bare or :numbered | :bare or :beta => true
  _                  | _              => seen == fix
}

fn follows(fix: Label, other: Label) -> Bool { fix is :bare | :numbered and other == :beta }

fn has(seen: Build, fix: Build) -> Bool {
  seen.rank > fix.rank or (seen.rank == fix.rank and includes(seen.label, fix.label))
}

// `person` is who signed, if the signature is all there is to go by.
pub table Signer | signature: Str    | person: Str | address: Str {
  nobody         | ""                | ""          | ""
  ana            | "Ana <ana@x.org>" | "Ana of x"  | "ana@x.org"
  ana_by_address | "ANA@x.org"       | "Ana of x"  | "ANA@x.org"
  other_ana      | "Ana <ana@y.org>" | "Ana of y"  | "ana@y.org"
  some_ana       | "ana"             | "an Ana"    | ""
  bo             | "Bo"              | "Bo"        | ""
}

// A reply that was marked as sent. `reports` has the reports that it's noted on.
data Letter { person: Text, kind: Kind, fix: Build?, reports: List<Int> }

pub data Report {
  id: Int,
  text: Text,
  title: Text,
  signer: Signer,
  build: Build?,
  is_guess: Bool,
  stage: Stage = :inbox,
  fix: Build? = none,
  // The reports whose fixes it has taken on. The last one's is the one that it's judged by.
  lenders: List<Int> = [],
  parent: Int? = none,
  unlike: List<Int> = [],
}

// The letters are in the order that they were marked, and none is ever taken out.
pub data Model { reports: Map<Int, Report> = Map(), next_id: Int = 1, letters: List<Letter> = [] }

pub fn Model.report(self, id: Int) -> edit Report { @reports.get(id) else panic("no such report") }

pub fn Model.card_of(self, id: Int) -> Int {
  if @report(id).parent is some(parent) { @card_of(parent) } else { id }
}

pub fn Model.cards(self) -> List<Int> { @reports.keys().filter(id => @card_of(id) == id) }

pub fn Model.reports_on(self, id: Int) -> List<Report> {
  @reports.values().filter(report => @card_of(report.id) == id)
}

pub fn Model.people(self, id: Int) -> Int {
  var signers = @reports_on(id).map(report => report.signer).filter(signer => signer != :nobody)
  if signers.has(:ana) or signers.has(:other_ana) { signers.retain(signer => signer != :some_ana) }
  Set.of(signers.map(signer => "{signer.person}")).size
}

fn Model.was_seen_with(self, id: Int, fix: Build?, is_guess: Bool) -> Bool {
  fixed = fix else return false
  builds =
    @reports_on(id).filter(report => report.is_guess == is_guess).filter_map(report => report.build)
  builds.any(seen => has(seen, fixed))
}

fn Model.fix_owner(self, id: Int) -> Int { @report(id).lenders.last() else id }

fn Model.fix(self, id: Int) -> Build? { @report(@fix_owner(id)).fix }

pub fn Model.refuses(self, id: Int, fix: Build?) -> Bool { @was_seen_with(id, fix, false) }

pub fn Model.is_back(self, id: Int) -> Bool { @refuses(id, @fix(id)) }

pub fn Model.may_be_back(self, id: Int) -> Bool {
  not @is_back(id) and @was_seen_with(id, @fix(id), true)
}

pub fn Model.column(self, id: Int) -> Stage {
  if @report(id).stage is :fixed | :verified and @is_back(id) {
    :confirmed
  } else {
    @report(id).stage
  }
}

pub fn Model.is_closed(self, id: Int) -> Bool { @column(id) is :fixed | :verified }

pub fn Model.shown_fix(self, id: Int) -> Build? {
  if @is_closed(id) or @is_back(id) or @may_be_back(id) { @fix(id) } else { none }
}

// Two reports in three quote a mail. What they quote would sign them, and reopen any bug.
fn quoted_mail(id: Int) -> Text {
  match id % 3 {
    0 => "On Thu at 10:12, Us wrote:\n> We fixed it in version 11.0.\n"
    1 => "-----Original Message-----\nFrom: us@x.org\nApp version: 11.0\n"
    else => ""
  }
}

pub fn Model.shown_text(self, id: Int) -> Text {
  is_merged = @reports_on(@card_of(id)).size > 1
  if is_merged { @report(id).text.trim_suffix(quoted_mail(id)) } else { @report(id).text }
}

pub fn text_of(id: Int, signer: Signer, build: Build?, is_guess: Bool) -> Text {
  var text = "Subject: Bug{id}\n"
  if signer != :nobody { text.add("From: {signer.signature}\n") }
  if build is some(seen) {
    text.add("{if is_guess { "I'm on" } else { "Version:" }} {seen.written}\n")
  }

  text + "\n\t<b>\"é\\n\" 💥  \n" + quoted_mail(id)
}

pub fn Model.add(edit self, signer: Signer, build: Build?, is_guess: Bool) {
  id = @next_id
  text = text_of(id, signer, build, is_guess)
  @reports[id] = Report {
    id,
    text,
    title: "Bug{id}",
    signer,
    build,
    is_guess: is_guess and build is not none,
  }

  @next_id += 1
}

fn is_later(fix: Build?, other_fix: Build?) -> Bool {
  (some(own), some(theirs)) = (fix, other_fix) else return false
  own.rank > theirs.rank or (own.rank == theirs.rank and follows(own.label, theirs.label))
}

fn Model.wins_by_fix(self, id: Int, other: Int) -> Bool {
  if @is_closed(other) and not @is_closed(id) {
    if not @is_back(id) or @column(id) != :confirmed { return false }
  }

  is_later(@shown_fix(id), @shown_fix(other))
}

fn Model.progress(self, id: Int) -> (Int, Bool, Bool) {
  (Int(@column(id)), @is_back(id), @may_be_back(id) and not @is_closed(id))
}

pub fn Model.merge(edit self, dropped: Int, target: Int) {
  // A trial merge tells whether the bug stays closed, and settles ties.
  is_reversed = (@wins_by_fix(dropped, target), @progress(dropped))
    > (@wins_by_fix(target, dropped), @progress(target))
  (first, second) = if is_reversed { (dropped, target) } else { (target, dropped) }
  var trial = copy self
  trial.report(second).parent = first
  if trial.is_closed(first) {
    @report(second).parent = first
    return
  }

  (ahead, behind) = (@shown_fix(first), @shown_fix(second))
  judge = if is_later(behind, ahead) or (ahead is none and behind is not none) {
    second
  } else {
    first
  }

  kept = if [first, second].filter(id => @column(id) == :fixing) is [only] { only } else { judge }
  joining = if kept == first { second } else { first }
  if @shown_fix(joining) is some(fix) {
    lender = @fix_owner(joining)
    if judge == joining {
      @report(kept).lenders.push(lender)
    } else if @report(kept).fix is none or is_later(fix, @report(kept).fix) {
      next = @report(kept).lenders.find_where(id => not is_later(fix, @report(id).fix))
      if next is some(at) { @report(kept).lenders.insert(at, lender) }
    }
  }

  @report(joining).parent = kept
}

pub fn Model.move(edit self, id: Int, stage: Stage) {
  if stage is not (:fixed | :verified) and not @is_back(id) and not @may_be_back(id) {
    @report(id).fix = none
    @report(id).lenders = []
  }

  @report(id).stage = stage
}

pub fn Model.close(edit self, id: Int, stage: Stage, fix: Build) {
  if @refuses(id, fix) { return }
  @report(id).stage = stage
  @report(id).fix = fix
  @report(id).lenders = []
}

pub fn Model.split_off(edit self, id: Int) {
  @report(id).parent = none
  for report in @reports.values() {
    @report(report.id).lenders =
      report.lenders.filter(lender => @card_of(lender) == @card_of(report.id))
  }
}

pub fn Model.separate(edit self, id: Int) {
  for report in @reports_on(id) { @split_off(report.id) }
}

pub fn Model.delete(edit self, id: Int) {
  gone = @reports_on(id)
  @reports.retain((_, report) => not gone.has(report))
}

fn Model.author(self, report: Report) -> Text {
  if report.signer != :some_ana { return report.signer.person }
  namesake =
    @reports_on(@card_of(report.id)).first_where(other => other.signer is :ana | :other_ana)
  (namesake?.signer else report.signer).person
}

fn Model.authors(self, id: Int) -> List<Text> {
  var found = List<Text>()
  for report in @reports_on(id) {
    if report.signer != :nobody { found.push_unique(@author(report)) }
  }

  found
}

fn Model.reports_by(self, id: Int, person: Str) -> List<Report> {
  @reports_on(id).filter(report => @author(report) == person)
}

fn Model.address(self, id: Int, person: Str) -> Text {
  @reports_by(id, person).first_where(report => report.signer.address != "")?.signer.address else ""
}

fn Model.last_letter(self, id: Int, person: Str) -> Letter? {
  theirs = @reports_by(id, person)
  @letters.last_where(it => it.person == person and theirs.any(report => it.reports.has(report.id)))
}

fn Model.due(self, id: Int, person: Str) -> Kind? {
  theirs = @reports_by(id, person)
  if @is_closed(id) and @fix(id) is some(fix) {
    newest = theirs.filter_map(report => report.build?.rank).max() else return Kind.which_version
    return if newest < fix.rank { Kind.please_update } else { Kind.which_version }
  }

  is_despite_the_fix = @fix(id) is some(fix)
    and theirs.any(report => not report.is_guess and report.build is some(seen) and has(seen, fix))
  if is_despite_the_fix or @last_letter(id, person) is not none { Kind.not_fixed } else { none }
}

fn Model.named_fix(self, id: Int) -> Build? {
  if @is_closed(id) { @fix(id) } else { none }
}

fn Model.people_owed(self, id: Int, kind: Kind) -> List<Text> {
  fix = @named_fix(id)
  @authors(id).filter(person => {
    has_had_it = @last_letter(id, person) is some(last)
      and (last.kind, last.fix?.rank, last.fix?.label) == (kind, fix?.rank, fix?.label)
    @address(id, person) != "" and @due(id, person) == kind and not has_had_it
  })
}

pub fn Model.addresses_owed(self, id: Int, kind: Kind) -> List<Text> {
  @people_owed(id, kind).map(person => @address(id, person))
}

pub fn Model.kinds_owed(self, id: Int) -> List<Kind> {
  Kind.all.filter(kind => not @people_owed(id, kind).is_empty())
}

pub fn Model.replies_owed(self, id: Int) -> Int {
  Kind.all.sum(kind => @people_owed(id, kind).size)
}

pub fn Model.unreachable(self, id: Int) -> Int {
  @authors(id).count(person => @address(id, person) == "" and @due(id, person) is not none)
}

// The last reply of a report's reporter, as its kind and the fix that it named.
pub fn Model.last_reply(self, report: Report) -> (Kind, Text)? {
  last = try @last_letter(@card_of(report.id), @author(report))
  (last.kind, last.fix?.written else "")
}

pub fn Model.mark(edit self, id: Int, kind: Kind) {
  for person in @people_owed(id, kind) {
    reports = @reports_by(id, person).map(report => report.id)
    @letters.push(Letter { person, kind, fix: @named_fix(id), reports })
  }
}

pub fn Model.mark_all(edit self) {
  for id in @cards() {
    for kind in Kind.all { @mark(id, kind) }
  }
}
