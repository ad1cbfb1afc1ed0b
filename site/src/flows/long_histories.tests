// Compares the board with the plain model after each step of drawn histories, without the page.
import json
import extra/undo { History }
import ../model { Build, text_of }
import ../proved/splits_reverse_merges { Step, take_step }
import ../reading/pasted
import ../reading/signatures { read_signature }
import ../reading/titles
import ../rules/board { Board }
import ../rules/owed
import ../rules/version { Version }
import ../sessions { Act, Session, draw, expect_same }

fn version_of(build: Build?) -> Version? { Version.parse(try build?.written) }

fn addition(text: Str) -> Step { :add(pasted.read_report(text), titles.title_of(text)) }

fn step_for(act: Act, next_id: Int) -> Step {
  match act {
    :add(signer, build, is_guess) => addition(text_of(next_id, signer, build, is_guess))
    :add_in_another_tab => addition(text_of(next_id, :nobody, none, false))
    :merge(dropped, target) => :merge(dropped, target)
    :move(id, stage) => :move(id, stage, none)
    :close(id, stage, fix) => :move(id, stage, version_of(fix))
    :split_off(id) => :split_off(id)
    :separate(id) => :separate(id)
    :delete(id) => :delete(id)
    :rename(id, title) => :rename(id, title)
    :correct_reporter(id, signer) => :correct_reporter(id, read_signature(signer.signature))
    :correct_version(id, build) => :state_version(id, version_of(build))
    :confirm(id, build) => :state_version(id, version_of(build))
    :tell_apart(id, other_id) => :tell_apart(id, other_id)
    :mark(_, _) | :mark_all | :undo | :redo | :reload | :download | :open_download =>
      panic("not a method of Board")
  }
}

test "the board agrees with a plain model all through a long history" (seed: u32) {
  set_time_limit(120s)
  var bugs = Board(), undone = History<Board>.new(), file = "", session = Session {}
  for act in draw(seed, 300) {
    match act {
      :undo => undone.undo(edit bugs)
      :redo => undone.redo(edit bugs)
      :reload => bugs = json.decode<Board>(json.encode(bugs))
      :download => file = json.encode(bugs)
      :open_download => undone.change(edit bugs, it => it = json.decode_strict<Board>(file))
      :mark(id, kind) => {
        shown =
          owed.groups_by_card(bugs.cards()).filter(it => it.card_id == id and it.reply.kind == kind)
        undone.change(edit bugs, it => owed.mark_sent(edit it, shown))
      }
      :mark_all => {
        shown = owed.groups_by_card(bugs.cards())
        undone.change(edit bugs, it => owed.mark_sent(edit it, shown))
      }
      else => undone.change(edit bugs, it => take_step(edit it, step_for(act, session.now.next_id)))
    }

    session.play(act)
    expect_same(bugs, session.now)
  }
}
