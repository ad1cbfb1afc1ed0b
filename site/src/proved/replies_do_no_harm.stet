// Proves that nobody is owed a reply that's repeated or untrue, or is left thinking that an open
// bug is fixed.
import unicode
import ../rules/board { Board }
import ../rules/card { Card, is_new }
import ../rules/owed { Group, differs_only_in_notes, groups, has_just_had }
import ../rules/people { Person, has_no_other_address, people_on }

spec fn mailbox(person: Person) -> Text { unicode.name_key(person.reporter().email) }

// One address, whatever its case, has just one place in one of a card's groups.
pub proof fn nobody_is_owed_two_replies(bug: Card, a: Group, one: Person, b: Group, other: Person) {
  require groups(bug).has(a) and a.people.has(one)
  require groups(bug).has(b) and b.people.has(other)
  require one.reporter() returns _ and other.reporter() returns _
  require mailbox(one) == mailbox(other)
  claim a == b and one == other and a.people.all_distinct(person => person.identity)

  prove people_on(bug).has(one) and people_on(bug).has(other)

  a_mailbox_is_an_identity(one)
  a_mailbox_is_an_identity(other)
}

pub proof fn nobody_is_owed_their_last_reply(bug: Card, group: Group, person: Person) {
  require groups(bug).has(group) and group.people.has(person)
  claim not has_just_had(person, group.reply)
}

proof fn a_mailbox_is_an_identity(person: Person) {
  require person.has_address() and person.reporter() returns _
  require every report in person.reports { has_no_other_address(report, person.identity) }
  claim mailbox(person) == person.identity
}

pub proof fn nobody_is_left_thinking_that_it_is_fixed(bug: Card, person: Person) {
  require people_on(bug).has(person) and not bug.stage().is_closed
  require person.last_reply() is some(last) and last.kind != :not_fixed
  claim any group in groups(bug) { group.reply.kind == :not_fixed and group.people.has(person) }
}

// "We fixed" is said only of a closed card, with its own fix, and never to someone who has stated
// that they saw the bug with that fix.
pub proof fn no_reply_is_untrue(bug: Card, group: Group) {
  require groups(bug).has(group)
  claim (group.reply.kind == :not_fixed) == not bug.stage().is_closed
  claim if group.reply.fix is some(fix) {
    bug.status.fix == fix and every person in group.people {
      every report in person.reports { not is_new(report, fix) }
    }
  }

  prove every person in group.people {
    every report in person.reports { bug.reports.has(report) }
  }
}

// `mark_sent` claims to meet the first condition.
pub proof fn a_marking_moves_no_card(before: Board, after: Board, was: Card) {
  require differs_only_in_notes(before, after)
  require before.card(was.id) == was
  claim after.card(was.id) is some(now) and now.stage() == was.stage() and now.status == was.status
}
