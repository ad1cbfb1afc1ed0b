// Who is owed which reply on a card.
import ./board { Board, Entry }
import ./card { Card, Report, Stage, Status, is_new }
import ./people { Person, people_on }
import ./reply { Kind, Reply, Sent, is_one_fix }
import ./version { Version, judge }

// The people who are owed one reply on one card.
pub data Group { card_id: Int, title: Text, reply: Reply, people: List<Person> }

// The column that the card is in now, which a report may have changed, and its fix.
fn standing(bug: Card) -> Status { Status { stage: bug.stage(), fix: bug.status.fix } }

fn due(person: Person, status: Status) -> Reply? {
  claim every reply: Reply {
    (result == reply) == is_due(reply, person, status.stage, status.fix)
  }

  if status.stage.is_closed and status.fix is some(fix) {
    kind: Kind = if is_behind(person, fix) { :please_update } else { :which_version }
    return Reply { kind, fix }
  }

  saw_it_return = status.fix is some(fix) and person.reports.any(report => report.disproves(fix))
  if saw_it_return or person.last_reply() is not none { Reply { kind: :not_fixed } } else { none }
}

fn is_behind(person: Person, fix: Version) -> Bool {
  claim result == gave_only_earlier_versions(person, fix)

  person.reports.any(report => judge(report.version(), fix) == :old_release)
    and person.reports.all(report => judge(report.version(), fix) is :old_release | :no_version)
}

fn is_owed(person: Person, status: Status, reply: Reply) -> Bool {
  person.has_address()
    and due(person, status) == reply
    and not (person.last_reply() is some(last) and last.is_same(reply))
}

// The next three say what's due and what's owed, without using `due`, `judge` or `is_same`.
spec fn gave_only_earlier_versions(person: Person, fix: Version) -> Bool {
  (any report in person.reports { report.version() is not none })
    and every report in person.reports {
      if report.version() is some(seen) { seen.is_before(fix) }
    }
}

spec fn is_due(reply: Reply, person: Person, stage: Stage, card_fix: Version?) -> Bool {
  if stage is :fixed | :verified {
    reply.fix == card_fix
      and reply.fix is some(fix)
      and (reply.kind == :please_update) == gave_only_earlier_versions(person, fix)
  } else {
    reply.kind == :not_fixed
      and (person.last_reply() is not none
        or (card_fix is some(fix) and any report in person.reports { is_new(report, fix) }))
  }
}

pub spec fn has_just_had(person: Person, reply: Reply) -> Bool {
  person.last_reply() is some(last) and last.kind == reply.kind and is_one_fix(last.fix, reply.fix)
}

// There's a group for each kind of reply that someone is owed.
pub fn groups(bug: Card) -> List<Group> {
  claim result.all_distinct(group => group.reply.kind)
  claim every group in result {
    group.card_id == bug.id
      and group.title == bug.title
      and not group.people.is_empty()
      and group.people.all_distinct(person => person.identity)
  }

  // The groups have just the people who are owed their replies.
  claim every group in result {
    every person in group.people {
      people_on(bug).has(person)
        and person.has_address()
        and is_due(group.reply, person, bug.stage(), bug.status.fix)
        and not has_just_had(person, group.reply)
    }
  }

  claim every person in people_on(bug) {
    every reply: Reply {
      if person.has_address()
          and is_due(reply, person, bug.stage(), bug.status.fix)
          and not has_just_had(person, reply) {
        any group in result { group.reply == reply and group.people.has(person) }
      }
    }
  }

  (everyone, status) = (people_on(bug), standing(bug))
  possible = replies_for(status).map(reply => Group {
    card_id: bug.id,
    title: bug.title,
    reply,
    people: everyone.filter(person => is_owed(person, status, reply)),
  })

  possible.filter(group => not group.people.is_empty())
}

fn replies_for(status: Status) -> List<Reply> {
  if not status.stage.is_closed { return [Reply { kind: :not_fixed }] }
  [Reply { kind: :please_update, fix: status.fix }, Reply { kind: :which_version, fix: status.fix }]
}

pub fn groups_by_card(cards: [Card]) -> List<Group> {
  cards.flat_map(bug => groups(bug)).sorted_by(group => group.card_id)
}

pub fn count(listed: [Group]) -> Int { listed.sum(group => group.people.size) }

// Those who are due a reply, and have no address to send it to.
pub fn unreachable(bug: Card) -> List<Person> {
  status = standing(bug)
  people_on(bug).filter(person => not person.has_address() and due(person, status) is not none)
}

// Takes the groups as they were shown, and doesn't work them out again. Another tab may have
// changed the board since, and its newcomers haven't been written to.
pub fn mark_sent(edit bugs: Board, marked: [Group]) {
  // Nothing changes but the notes: no text, reporter or version, and nothing that places a card.
  claim differs_only_in_notes(old bugs, bugs)

  latest = bugs.last_marking()
  for at, group in marked {
    for person in group.people {
      note = Sent { reply: copy group.reply, address: person.identity, order: latest + at + 1 }
      for report in person.reports { bugs.note_sent(report.id, note) }
    }
  }
}

pub spec fn differs_only_in_notes(before: Board, after: Board) -> Bool {
  (every id, _ in after.entries { before.entries.has(id) }) and every id, was in before.entries {
    after.entries.get(id) is some(now)
      and now == Entry { ..was, report: Report { ..was.report, sent: now.report.sent } }
  }
}

pub fn Group.addresses(self) -> Text { @people.map(person => person.reporter().email).join(", ") }

pub fn Group.message(self) -> Text {
  fix = @reply.fix else return "\"{@title}\" isn't fixed after all. We'll write again when it is."
  request = if @reply.kind == :please_update {
    "Please update to that version or a later one."
  } else {
    "If you still see it, please tell us exactly which version you have."
  }

  "We fixed \"{@title}\" in version {fix.name()}. {request}"
}
