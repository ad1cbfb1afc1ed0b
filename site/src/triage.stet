// The things that a person does to the board, and what the page says about each.
import ./forecast { Forecast }
import ./reading/pasted
import ./reading/signatures { read_signature }
import ./reading/titles
import ./rules/card { Stage }
import ./rules/owed { Group }
import ./rules/version { Version }
import ./state

// The card that has just changed, which glows so that the eye can find where it went.
pub var spotlit: Int? = none

action spotlight(id: Int) {
  restart if running

  @spotlit = id
  await sleep(1500ms)
  @spotlit = none
}

pub fn add_reports(texts: [Text]) {
  state.change(it => for text in texts { it.add(pasted.read_report(text), titles.title_of(text)) })
  state.announce("Added {texts.size.with_noun("report", "reports")} to the inbox.", :success)
}

pub fn merge(dropped_id: Int, target_id: Int) {
  (some(dropped), some(target)) =
    (state.board.card(dropped_id), state.board.card(target_id)) else return
  kept = state.change(it => it.merge(dropped_id, target_id)) else return
  spotlight(kept)
  outcome = Forecast(dropped, target)
  state.announce(
    "Merged. {outcome.sentence}",
    if outcome.tone == :reopens { :warning } else { :success },
  )
}

pub fn tell_apart(id: Int, other_id: Int) {
  state.change(it => it.tell_apart(id, other_id))
  state.announce("#{id} and #{other_id} won't be suggested for each other again.", :info)
}

pub fn move(id: Int, stage: Stage, fix: Version?) {
  state.change(it => it.move(id, stage, fix: fix))
  spotlight(id)
  state.announce("#{id} is in {stage.label}.", :info)
}

pub fn split_off(id: Int) {
  state.change(it => it.split_off(id))
  spotlight(id)
  if state.board.card(id) is some(bug) {
    state.announce("#{id} is back in {bug.stage().label}.", :info)
  }
}

pub fn separate(id: Int) {
  state.change(it => it.separate(id))
  state.announce("Each report of #{id} has its own card again.", :info)
}

pub fn rename(id: Int, title: Str) { state.change(it => it.rename(id, title.trim())) }

// A field that's none wasn't typed in, and is left alone. A blank one says that nobody knows.
pub fn correct(id: Int, signature: Text?, number: Text?) {
  state.change(it => {
    if signature is some(typed) { it.correct_reporter(id, read_signature(typed)) }
    if number is some(typed) { it.state_version(id, Version.parse(typed)) }
  })
}

pub fn confirm(id: Int, guess: Version) {
  state.change(it => it.state_version(id, copy guess))
  bug = state.card_with(id) else return
  spotlight(bug.id)
  state.announce("#{id} is from {guess.name()}, and its card is in {bug.stage().label}.", :info)
}

pub fn mark_sent(groups: [Group]) {
  state.change(it => owed.mark_sent(edit it, groups))
  state.announce("Marked {owed.count(groups).with_noun("reply", "replies")} as sent.", :success)
}

pub fn delete(id: Int) {
  state.change(it => it.delete(id))
  state.announce("Deleted #{id} and its reports.", :info)
}
