// The list of every reply that's owed on the board.
import icons { Icon }
import widgets/dialog
import ../rules/owed
import ../state
import ../triage
import ../wording
import ./replies { ReplyGroup, bcc_advice }

var is_open = false

pub fn open() { @is_open = true }

pub view ReplyList() {
  if not @is_open { return }

  <dialog.Sheet
    side={:right}
    class="reply-list"
    aria-label="Replies owed"
    on.close={@is_open = false}
  >
    <div class="heading">
      <h2>{wording.replies_owed(owed.count(state.owed_groups))}</h2>
      <button class="ghost icon" aria-label="Close" autofocus on.click={@is_open = false}>
        <Icon name={icons.x}/>
      </button>
    </div>
    <section tabindex="-1">
      if state.owed_groups.is_empty() {
        <p class="muted">"Nothing is owed. Replies fall due when a bug is fixed, or comes back."</p>
      } else {
        <div class="row">
          <p class="muted">{bcc_advice}</p>
          <button class="small end" on.click={triage.mark_sent(state.owed_groups)}>
            "Mark all as sent"
          </button>
        </div>
      }
      <ul>
        for group in state.owed_groups key (group.card_id, group.reply.kind) row_height 190 {
          <li class="listed">
            <h3><span class="number muted">"#{group.card_id}"</span> " {group.title}"</h3>
            <ReplyGroup group={group}/>
          </li>
        }
      </ul>
    </section>
  </dialog.Sheet>
}
