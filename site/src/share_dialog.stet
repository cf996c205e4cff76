// With no server, volunteers pool their runs by passing a file around.
import browser
import icons { Icon }
import json
import uploads
import widgets/dialog
import ./diary { Conflict }
import ./diary_file { BadFile, read_diary }
import ./merge_message
import ./saved

// Returns the end of a sentence about the file.
fn merge_text(text: Str?) -> Text {
  theirs = read_diary(text, Clock.now()) catch bad { return bad.message }
  before = saved.merge(theirs) catch Conflict(_) { return BadFile.conflicting.message }
  merge_message.of(before, theirs, saved.diary)
}

fn download() {
  Files.download(File([json.pretty(json.encode(saved.diary))], "flaky-test-diary.json"))
}

pub view ShareDialog(on.close) {
  var messages = List<Text>()

  action merge_file(file: File) {
    queue if running

    outcome = merge_text(await Files.read_text(file))
    @messages.push("{Files.name(file)} {outcome}")
  }

  <dialog.Dialog aria-label="Share the diary" on.close={on.close()}>
    <div class="stack">
      <h2>"Share the diary"</h2>
      <p>
        "It lives only in this browser. Download it as a backup, or to send to another volunteer."
      </p>
      <button class="primary" on.click={download()}>
        <Icon name={icons.download}/>"Download the diary"
      </button>
      <uploads.DropZone class="empty" on.files={for file in value { merge_file(file) }}>
        <p>
          "Drop someone's diary here to merge it into yours. Entries that you both have count once."
        </p>
        <uploads.FileButton accept=".json" on.files={for file in value { merge_file(file) }}>
          "Choose a file"
        </uploads.FileButton>
      </uploads.DropZone>
      <div class="stack messages" role="status">
        for i, message in @messages key i { <p class="alert">{message}</p> }
      </div>
      <div class="row"><button class="end" on.click={on.close()}>"Done"</button></div>
    </div>
  </dialog.Dialog>
}
