// Choosing a file of purchases, and what she's told until it's open.
import icons { Icon }
import uploads
import ../cases
import ../desk
import ../purchase_file { Refusal }

var file_name = ""
var refusal: Refusal? = none

task forget_refusal {
  restart on desk.key

  @refusal = none
}

action open(file: File) {
  restart if running

  name = Files.name(file)
  @file_name = name
  @refusal = none
  contents = await Files.read_bytes(file) else {
    @refusal = Refusal {
      reason: "The browser couldn’t read it. It may have been moved or changed.",
    }

    return
  }

  // A large file holds the page up for seconds, so the notice has to be on the screen first.
  if Window.is_visible() { _ = await Window.next_frame() }
  await sleep(50ms)
  opened = cases.open_file(name, contents) catch refused {
    @refusal = refused
    return
  }

  desk.open_her_case(opened)
}

pub view OpenButton() {
  <uploads.FileButton
    class="ghost"
    accept=".csv,text/csv"
    multiple={false}
    on.files={if value.first() is some(file) { open(file) }}
  >
    <Icon name={icons.folder_open}/>"Open purchases"
  </uploads.FileButton>
}

pub view OpeningNotice() {
  <div class="opening" role="status">
    if open.running {
      <p class="alert"><span class="spinner"></span>"Opening {@file_name}…"</p>
    }
  </div>
  if @refusal is some(refusal) {
    <div class="alert danger refusal" role="alert">
      <div>
        <p><strong>"{@file_name} wasn’t opened. "</strong> {refusal.reason}</p>
        if not refusal.details.is_empty() {
          <ul>
            for i, detail in refusal.details key i { <li>{detail}</li> }
          </ul>
        }
      </div>
      <button class="small" on.click={@refusal = none}>"Dismiss"</button>
    </div>
  }
}

pub view AskForFile() {
  <section class="panel ask" aria-label="Your file">
    <h2>"Open your file again"</h2>
    <p>
      "Your purchases are never saved, so they’re gone after a reload. Press “Open purchases” and "
      "choose the same file, and your findings will come back."
    </p>
  </section>
}
