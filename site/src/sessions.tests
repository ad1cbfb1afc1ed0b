// Draws the things that a person does in a long session, and says what the board should be by then.
import random
import ./model { Build, Model, Signer }
import ./reading/quoted
import ./rules/board { Board }
import ./rules/card { Card, Stage }
import ./rules/owed
import ./rules/people { people_on }
import ./rules/reply { Kind }

const max_reports = 9
const max_undo_steps = 50

pub type Act =
  | add(signer: Signer, build: Build?, is_guess: Bool)
  | add_in_another_tab
  | merge(dropped: Int, target: Int)
  | move(id: Int, stage: Stage)
  | close(id: Int, stage: Stage, fix: Build)
  | split_off(id: Int)
  | separate(id: Int)
  | delete(id: Int)
  | rename(id: Int, title: Text)
  | correct_reporter(id: Int, signer: Signer)
  | correct_version(id: Int, build: Build?)
  | confirm(id: Int, build: Build)
  | tell_apart(id: Int, other_id: Int)
  | mark(id: Int, kind: Kind)
  | mark_all
  | undo
  | redo
  | reload
  | download
  | open_download

pub data Session {
  now: Model = Model {},
  past: List<Model> = [],
  future: List<Model> = [],
  downloaded: Model? = none,
}

// Each act is one that the page offers at that point.
pub fn draw(seed: u32, count: Int) -> List<Act> {
  var rng = random.new(seed), session = Session {}, acts = List<Act>()
  while acts.size < count {
    act = session.propose(edit rng) else continue
    session.play(act)
    acts.push(act)
  }

  acts
}

fn one_of<T: Copy + Owned>(edit rng: random.Rng, choices: [T]) -> T {
  choices[rng.below(choices.size)]
}

fn Session.propose(self, edit rng: random.Rng) -> Act? {
  (signer, stage, fix) =
    (one_of(edit rng, Signer.all), one_of(edit rng, Stage.all), one_of(edit rng, Build.all))
  build: Build? = if rng.below(6) == 0 { none } else { one_of(edit rng, Build.all) }
  addition = Act.add(signer, build, rng.below(3) == 0)
  if @now.reports.size < 4 { return addition }

  (id, other) = (one_of(edit rng, @now.cards()), one_of(edit rng, @now.cards()))
  report = one_of(edit rng, @now.reports.values())
  can_move = stage != @now.column(id) and (@now.is_closed(id) or not stage.is_closed)
  match rng.below(60) {
    0..=2 if @now.reports.size < max_reports => addition
    3 if @now.reports.size < max_reports => :add_in_another_tab
    4..=11 if id != other => :merge(id, other)
    12..=17 if can_move => :move(id, stage)
    18..=29 if stage.is_closed and (stage == @now.column(id) or not @now.is_closed(id)) =>
      :close(id, stage, fix)
    30..=34 if report.parent is not none => :split_off(report.id)
    35 if @now.reports_on(id).size > 1 => :separate(id)
    36 if @now.reports.size > 6 => :delete(id)
    37 => :rename(id, "Title{rng.below(3)}")
    38 => :correct_reporter(report.id, signer)
    39..=41 => :correct_version(report.id, build)
    42 if report.is_guess => :confirm(report.id, try report.build)
    43 if id != other => :tell_apart(id, other)
    44..=46 if not @past.is_empty() => :undo
    47 => :reload
    48 => :download
    49 if @downloaded is not none => :open_download
    50..=57 if @now.replies_owed(id) > 0 => :mark(id, one_of(edit rng, @now.kinds_owed(id)))
    58..=59 if @now.cards().any(it => @now.replies_owed(it) > 0) => :mark_all
    // There's seldom anything to redo, so it gets the turns that the others pass up.
    else => if @future.is_empty() {
      none
    } else if @past.is_empty() {
      :redo
    } else {
      one_of(edit rng, [Act.undo, :redo])
    }
  }
}

pub fn Session.play(edit self, act: Act) {
  before = copy @now
  match act {
    :add(signer, build, is_guess) => @now.add(signer, build, is_guess)
    :add_in_another_tab => @now.add(:nobody, none, false)
    :merge(dropped, target) => @now.merge(dropped, target)
    :move(id, stage) => @now.move(id, stage)
    :close(id, stage, fix) => @now.close(id, stage, fix)
    :split_off(id) => @now.split_off(id)
    :separate(id) => @now.separate(id)
    :delete(id) => @now.delete(id)
    :rename(id, title) => @now.report(id).title = title
    :correct_reporter(id, signer) => @now.report(id).signer = signer
    :correct_version(id, build) => {
      @now.report(id).build = build
      @now.report(id).is_guess = false
    }
    :confirm(id, _) => @now.report(id).is_guess = false
    :tell_apart(id, other_id) => {
      @now.report(id).unlike.push_unique(other_id)
      @now.report(other_id).unlike.push_unique(id)
    }
    :mark(id, kind) => @now.mark(id, kind)
    :mark_all => @now.mark_all()
    :undo => @now = @past.pop() else panic("nothing to undo")
    :redo => @now = @future.pop() else panic("nothing to redo")
    :reload => {}
    :download => @downloaded = @now
    :open_download => @now = @downloaded else panic("nothing was downloaded")
  }

  match act {
    :undo => @future.push(before)
    :redo => @past.push(before)
    :reload | :add_in_another_tab => {
      @past.clear()
      @future.clear()
    }
    else => if before != @now {
      @past.push(before)
      if @past.size > max_undo_steps { @past.remove(0) }
      @future.clear()
    }
  }
}

pub fn expect_same(bugs: Board, expected: Model) {
  expect bugs.entries.keys() == expected.reports.keys()
  for id, entry in bugs.entries {
    modeled = expected.report(id)
    expect entry.report.text == modeled.text and entry.unlike == modeled.unlike
    expect (entry.report.reporter?.signature() else "") == modeled.signer.signature
    expect (entry.report.version()?.name() else "") == (modeled.build?.written else "")
    expect (entry.report.guessed is not none) == modeled.is_guess
  }

  expect bugs.cards().map(bug => bug.id) == expected.cards()
  for bug in bugs.cards() {
    expect bug.reports.map(report => report.id)
      == expected.reports_on(bug.id).map(report => report.id)
    expect bug.title == expected.report(bug.id).title
    expect bug.stage() == expected.column(bug.id)
    expect (bug.shown_fix()?.name() else "") == (expected.shown_fix(bug.id)?.written else "")
    expect bug.has_come_back() == expected.is_back(bug.id)
    expect bug.may_be_back() == expected.may_be_back(bug.id)
    expect people.count_on(bug) == expected.people(bug.id)
    expect_same_replies(bug, expected)
    for report in bug.reports {
      text = expected.shown_text(report.id)
      expect quoted.excerpt(bug, report) == quoted.Excerpt { text, is_cut: text != report.text }
    }
  }
}

fn expect_same_replies(bug: Card, expected: Model) {
  expect owed.groups(bug).map(group => (group.reply.kind, group.addresses()))
    == expected.kinds_owed(bug.id)
      .map(kind => (kind, expected.addresses_owed(bug.id, kind).join(", ")))
  expect owed.unreachable(bug).size == expected.unreachable(bug.id)
  for person in people_on(bug) {
    last = person.last_reply().map(it => (it.kind, it.fix?.name() else ""))
    for report in person.reports {
      expect last == expected.last_reply(expected.report(report.id))
    }
  }
}
