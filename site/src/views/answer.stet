// A dialog that gives away where the details really leaked.
import widgets/dialog
import ../cases { MadeUp }
import ../desk
import ../verdict { Outcome }
import ../words

pub view Answer(made_up: MadeUp, on.close) {
  marks = verdict.mark(made_up.true_sources(), desk.accepted)

  <dialog.Dialog class="answer" aria-label="The answer" on.close={on.close()}>
    <h2>{verdict.headline(marks)}</h2>
    if not marks.is_empty() {
      <ul class="list">
        for i, mark in marks key i {
          <li>
            <div>
              <strong>{desk.label(mark.suspect.shop)}</strong> <small>
                {words.scope(mark.suspect, desk.calendar)}
              </small>
            </div>
            <OutcomeBadge outcome={mark.outcome}/>
          </li>
        }
      </ul>
    }
    <p class="muted">
      "Cards are also lost, stolen and phished one at a time, so a case can end with some that no shop explains."
    </p>
    <footer>
      <button on.click={on.close()}>"Back to the case"</button>
      <button class="primary" on.click={desk.open_random_case()}>"Try a random case"</button>
    </footer>
  </dialog.Dialog>
}

view OutcomeBadge(outcome: Outcome) {
  match outcome {
    :found => <span class="badge success">"Found"</span>
    :one_terminal => <span class="badge warning">"Found, but at only one terminal"</span>
    :in_part => <span class="badge warning">"Found only in part"</span>
    :other_weeks => <span class="badge warning">"Found, but your weeks differ"</span>
    :missed => <span class="badge danger">"Missed"</span>
    :innocent => <span class="badge">"Wrongly blamed"</span>
  }
}
