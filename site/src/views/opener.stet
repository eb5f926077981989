// Choosing a file of purchases, and what she's told until it's open.
import icons { Icon }
import tasks
import uploads
import ../cases { Case }
import ../desk
import ../purchase_file { Refusal }

var file_name = ""
var refusal: Refusal? = none

task forget_refusal {
  restart on desk.key

  @refusal = none
}

action open(file: File) {
  restart if running

  @file_name = Files.name(file)
  @refusal = none
  opened = await read_case(file) catch refused {
    @refusal = refused
    return
  }

  desk.open_her_case(opened)
}

fn read_case(file: File) -> Case {
  purchase_file.check_size(Files.size(file))
  contents = await Files.read_bytes(file)
    else fail Refusal { reason: "The browser couldn’t read it. It may have been moved or changed." }

  // A large file holds the page up for seconds, so the notice has to be on the screen first.
  if Window.is_visible() { _ = await Window.next_frame() }
  await sleep(50ms)

  // A file within the limit can still be more than this browser has room for, and that's a panic.
  name = Files.name(file)
  await tasks.isolated(() => cases.open_file(name, contents)) catch tasks.StopReport(_) {
    fail Refusal { reason: "The browser couldn’t finish reading it. It may be too large." }
  }
}

pub view OpenButton() {
  <uploads.FileButton
    class="ghost"
    accept=".csv,text/csv"
    multiple={false}
    on.files={if value.first() is some(file) { open(file) }}
  >
    <Icon name={icons.folder_open}/>"Open purchases"
  </uploads.FileButton>
}

pub view OpeningNotice() {
  <div class="opening" role="status">
    if open.running {
      <p class="alert"><span class="spinner"></span>"Opening {@file_name}…"</p>
    }
  </div>
  if @refusal is some(refusal) {
    <div class="alert danger refusal" role="alert">
      <div>
        <p><strong>"{@file_name} wasn’t opened. "</strong> {refusal.reason}</p>
        if not refusal.details.is_empty() {
          <ul>
            for i, detail in refusal.details key i { <li>{detail}</li> }
          </ul>
        }
      </div>
      <button class="small" on.click={@refusal = none}>"Dismiss"</button>
    </div>
  }
}

pub view AskForFile() {
  <section class="panel ask" aria-label="Your file">
    <h2>"Open your file again"</h2>
    <p>
      "Your purchases are never saved, so they’re gone after a reload. Press “Open purchases” and "
      "choose the same file, and your findings will come back."
    </p>
  </section>
}
