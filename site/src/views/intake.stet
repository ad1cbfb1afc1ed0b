// The top of the inbox, where reports are pasted or dropped as files.
import uploads
import widgets/toasts
import ../reading/pasted
import ../reading/titles
import ../triage
import ../wording

const max_previews = 4

var draft = ""
var is_one_report = false
pub live has_draft = not @draft.is_blank()
live pieces = pasted.split(@draft)
live texts: List<Text> = if @is_one_report and not @pieces.is_empty() { [@draft] } else { @pieces }

// Takes text that was pasted elsewhere on the page, and keeps whatever was there already.
pub fn receive(text: Str) {
  if text.is_blank() { return }
  @draft = if @draft.is_blank() { "{text}" } else { "{@draft}\n---\n{text}" }
  Window.focus("intake")
}

pub view Intake(on.add) {
  fn submit() {
    if @texts.is_empty() { return }
    triage.add_reports(@texts)
    @draft = ""
    @is_one_report = false
    on.add()
    Window.focus("intake")
  }

  action add_files(files: List<File>) {
    queue if running

    var contents = List<Text>()
    for file in files {
      if await Files.read_text(file) is some(text) and not text.is_blank() {
        contents.push(text)
      } else {
        toasts.show("{Files.name(file)} has no text to read.", kind: :error)
      }
    }

    if contents.is_empty() { return }
    triage.add_reports(contents)
    await on.add()
  }

  <uploads.DropZone class="intake" on.files={add_files(value)}>
    <form on.submit={submit()}>
      <textarea
        id="intake"
        aria-label="New reports"
        placeholder="Paste reports here, or drop text files.\nPut --- between two reports."
        value={edit @draft}
        on.keydown={if event.key == "Enter" and (event.ctrl or event.meta) { submit() }}
      ></textarea>
      if not @texts.is_empty() {
        <Preview/>
        <button class="primary">"Add {@texts.size.with_noun("report", "reports")}"</button>
      }
    </form>
  </uploads.DropZone>
}

view Preview() {
  <ol class="preview">
    for at, text in @texts.first_items(max_previews) key at {
      <li>
        <strong>{titles.title_of(text)}</strong> <small>
          {wording.origin(pasted.read_report(text))}
        </small>
      </li>
    }
    if @texts.size > max_previews {
      <li><small>"and {@texts.size - max_previews} more"</small></li>
    }
  </ol>
  if @pieces != [@draft] {
    <label>
      <input type="checkbox" checked={edit @is_one_report}/>"This is one report, dashes and all"
    </label>
  }
}
