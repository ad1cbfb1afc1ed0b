// The replies that are owed, with the buttons to copy them and to mark them as sent.
import widgets/toasts
import ../copying { Copying }
import ../rules/card { Card }
import ../rules/owed { Group }
import ../triage
import ../wording

pub const bcc_advice = "Put the addresses in Bcc, so that nobody sees the others'."

pub view CardReplies(bug: Card) {
  live groups = owed.groups(bug)
  live unreachable = owed.unreachable(bug)

  if @groups.is_empty() and @unreachable.is_empty() { return }
  <section id="replies" class="replies" tabindex="-1" aria-label="Replies">
    if not @groups.is_empty() {
      <hgroup>
        <h3>{wording.replies_owed(owed.count(@groups))}</h3>
        <p class="muted">{bcc_advice}</p>
      </hgroup>
    }
    for group in @groups key group.reply.kind { <ReplyGroup group={group}/> }
    if not @unreachable.is_empty() {
      <div class="unreachable">
        <h4>"No address"</h4>
        <p class="recipients">{wording.signatures(@unreachable)}</p>
      </div>
    }
  </section>
}

pub view LinkToReplies(bug: Card) {
  live count = owed.count(owed.groups(bug))

  if @count == 0 { return }
  <button
    class="link jump"
    on.click={
      Window.focus("replies")
      Window.scroll_to("replies")
    }
  >
    "Go to the {wording.replies_owed(@count)}"
  </button>
}

action copy_out(text: Text, done: Text) {
  overlap if running

  if await Copying.write(text) is :copied {
    toasts.show(done, kind: :success)
  } else {
    toasts.show(
      "The browser wouldn't copy that. Select the text and copy it by hand.",
      kind: :error,
    )
  }
}

pub view ReplyGroup(group: Group) {
  label = group.reply.kind.label
  addresses = group.people.size.with_noun("address", "addresses")

  <div class="reply" role="group" aria-label="{label} on #{group.card_id}">
    <h4>
      {label} <span class="muted">" · {group.people.size.with_noun("person", "people")}"</span>
    </h4>
    <p class="recipients">{wording.signatures(group.people)}</p>
    <p class="message">{group.message()}</p>
    <div class="row">
      <button class="small" on.click={copy_out(group.addresses(), "Copied {addresses}, for Bcc.")}>
        "Copy addresses"
      </button>
      <button class="small" on.click={copy_out(group.message(), "Copied the message.")}>
        "Copy message"
      </button>
      <button class="small end" on.click={triage.mark_sent([group])}>"Mark as sent"</button>
    </div>
  </div>
}
