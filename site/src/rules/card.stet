// A card is one bug: its reports, and how far its fix has come.
import json { Json }
import ./reply { Sent }
import ./reporters { Reporter }
import ./version { Version, has_fix, judge }

// The reporter and the version are read from the text, and may be corrected. The text may not.
pub data Report {
  key id: Int,
  text: Text,
  reporter: Reporter? = none,
  // Only a stated version can reopen a bug or get a fix refused.
  stated: Version? = none,
  guessed: Version? = none,
  // The latest reply that was marked on this report, for each address that it has had one for.
  sent: List<Sent> = [],
} where stated is none or guessed is none

// Older boards have just a "version", which counts as stated.
pub Report is Json { stated as "version" }

// The version to show, whether it's stated or guessed.
pub fn Report.version(self) -> Version? {
  if @stated is none { @guessed } else { @stated }
}

pub table Stage | label: Str  | is_closed: Bool {
  inbox         | "Inbox"     | false
  confirmed     | "Confirmed" | false
  fixing        | "Fixing"    | false
  fixed         | "Fixed"     | true
  verified      | "Verified"  | true
}

// Where a person last put a card, and the version that carried its latest fix.
pub data Status { stage: Stage = :inbox, fix: Version? = none }
  where fix is not none or not stage.is_closed

pub Status is Json

pub data Card { key id: Int, title: Text, status: Status, reports: List<Report> }

pub fn Report.disproves(self, fix: Version) -> Bool { judge(@stated, fix) == :came_back }

// Whether its guess would disprove the fix, if someone confirmed it.
pub fn Report.may_disprove(self, fix: Version) -> Bool { judge(@guessed, fix) == :came_back }

// These two say what the claims mean by an old report and a new one, without using `judge`. A
// report that states no version counts as old, whatever was guessed.
pub spec fn is_old(report: Report, fix: Version) -> Bool {
  if report.stated is some(seen) { seen.is_before(fix) } else { true }
}

pub spec fn is_new(report: Report, fix: Version) -> Bool { has_fix(report.stated, fix) }

pub fn Card.has_come_back(self) -> Bool {
  claim result == (@status.fix is some(fix) and any report in @reports { is_new(report, fix) })

  @status.fix is some(fix) and @reports.any(report => report.disproves(fix))
}

// Whether the bug is only a confirmation away from having come back.
pub fn Card.may_be_back(self) -> Bool {
  claim if @status.fix is some(fix) {
    result == (not @has_come_back() and any report in @reports { has_fix(report.guessed, fix) })
  }

  claim if result {
    @status.fix is some(fix)
      and any report in @reports { report.guessed is some(guess) and not guess.is_before(fix) }
  }

  fix = @status.fix else return false
  not @has_come_back() and @reports.any(report => report.may_disprove(fix))
}

// The column that the card is in. Reopening is worked out from the reports and never stored, so
// taking the report away, or correcting its version, puts the card back where it was.
pub fn Card.stage(self) -> Stage {
  claim if @status.fix is some(fix) and @status.stage.is_closed {
    (if every report in @reports { is_old(report, fix) } { result == @status.stage })
      and (if any report in @reports { is_new(report, fix) } { result == :confirmed })
  }

  claim if not @status.stage.is_closed or not @has_come_back() { result == @status.stage }

  if @status.stage.is_closed and @has_come_back() { :confirmed } else { @status.stage }
}

// The version that carried the fix, for as long as the card is closed.
pub fn Card.standing_fix(self) -> Version? {
  claim (result is not none) == (@stage() is :fixed | :verified)
  claim result is none or result == @status.fix

  if @stage().is_closed { @status.fix } else { none }
}

// The fix that the card has a badge for. An open card may still hold one whose report has gone.
pub fn Card.shown_fix(self) -> Version? {
  if @status.stage.is_closed or @has_come_back() or @may_be_back() { @status.fix } else { none }
}

// Whether this card is closed, and would stay so with the other's reports on it.
fn Card.holds_against(self, other: Card) -> Bool {
  @standing_fix() is some(fix) and not other.reports.any(report => report.disproves(fix))
}

// Whether this card's fix is the one that counts when it's dropped on `target`. The later of those
// that they show does, or the only one. A tie goes to the card that's further along.
fn Card.overrules(self, target: Card) -> Bool {
  match (@shown_fix(), target.shown_fix()) {
    (some(own), some(other)) => {
      if other.is_earlier_fix(own) and @can_take_over(target) { return true }
      if own.is_earlier_fix(other) and target.can_take_over(self) { return false }
    }
    (some(_), none) => return true
    (none, some(_)) => return false
    (none, none) => {}
  }

  if @stage() != target.stage() { return Int(@stage()) > Int(target.stage()) }
  @has_come_back() and not target.has_come_back()
}

// Only a stated version reopens a closed bug, so an open card's later fix isn't enough.
fn Card.can_take_over(self, other: Card) -> Bool {
  @stage().is_closed or not other.holds_against(self)
}

fn Card.stays_in_fixing(self, other: Card) -> Bool {
  @stage() == :fixing and other.stage() != :fixing and not other.holds_against(self)
}

// Whether this card keeps its number, title and stage when it's dropped on `target`. One that
// someone is fixing does, unless the merge closes it. Otherwise the one whose fix counts does.
pub fn Card.outlasts(self, target: Card) -> Bool {
  @stays_in_fixing(target) or (@overrules(target) and not target.stays_in_fixing(self))
}

// The parts that two cards play in a merge. `kept` keeps its number, title and stage, and `joining`
// leaves the board. `deciding` is whichever of those two has the fix that counts.
pub data Roles { kept: read Card, joining: read Card, deciding: read Card }

// Claims use `outlasts` and `combined_status` in place of this, so that they check it.
pub fn Roles.new(dropped: Card, target: Card) -> Roles {
  deciding = if dropped.overrules(target) { dropped } else { target }
  if dropped.outlasts(target) {
    Roles { kept: dropped, joining: target, deciding }
  } else {
    Roles { kept: target, joining: dropped, deciding }
  }
}

// A merged card may have one card's stage and the other's fix.
pub spec fn combined_status(dropped: Card, target: Card) -> Status {
  Status {
    stage: if dropped.outlasts(target) { dropped.status.stage } else { target.status.stage },
    fix: if dropped.overrules(target) { dropped.status.fix } else { target.status.fix },
  }
}

// The card that dropping `dropped` on `target` would make.
pub fn combined(dropped: Card, target: Card) -> Card {
  spec kept = if dropped.outlasts(target) { dropped } else { target }
  claim is_permutation(result.reports, target.reports + dropped.reports)
  claim result == Card { ..kept, status: combined_status(dropped, target), reports: result.reports }

  roles = Roles(dropped, target)
  Card {
    ..roles.kept,
    status: Status { stage: roles.kept.status.stage, fix: roles.deciding.status.fix },
    reports: (target.reports + dropped.reports).sorted_by(report => report.id),
  }
}
