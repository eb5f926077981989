// The suspects that have been accepted, and what can be done with them.
import browser
import icons { Icon }
import ../desk
import ../findings { Finding }
import ../purchase_file
import ../report
import ../words
import ./answer { Answer }
import ./colors

pub view FindingsBar() {
  var shows_answer = false

  <div class="bar" tabindex="-1">
    if desk.has_lost_findings {
      <p class="alert warning" role="alert">
        "Your saved findings can’t be read, so they’ve been left out."
      </p>
    }
    if desk.found.is_empty() {
      <p class="hint">
        "No findings yet. A suspect that you accept goes here, with the cards that it explains."
      </p>
    } else {
      <ol aria-label="Findings">
        for at, finding in desk.found key at { <FindingCard at={at} finding={finding}/> }
      </ol>
    }
    <div class="actions">
      <button disabled={desk.found.is_empty()} on.click={offer_cards()}>
        <Icon name={icons.download}/>"Download cards"
      </button>
      if desk.case.origin is :made_up(_) {
        <button on.click={offer_purchases()}><Icon name={icons.sheet}/>"Download purchases"</button>
        <button on.click={@shows_answer = true}><Icon name={icons.eye}/>"Reveal the answer"</button>
      }
    </div>
    if @shows_answer and desk.case.origin is :made_up(made_up) {
      <Answer made_up={made_up} on.close={@shows_answer = false}/>
    }
  </div>
}

fn offer_cards() {
  sheet = report.as_csv(desk.case.cards, desk.accepted, desk.case.setting)
  Files.download(File([sheet], "{desk.case.file_stem()}-cards.csv"))
}

fn offer_purchases() {
  sheet = purchase_file.write(desk.case.cards, desk.case.setting)
  Files.download(File([sheet], "{desk.case.file_stem()}-purchases.csv"))
}

view FindingCard(at: Int, finding: Finding) {
  suspect = finding.suspect

  <li class="finding {colors.of_finding(at)}">
    <div>
      <strong>{desk.label(suspect.shop)}</strong>
      <small>{words.scope(suspect, desk.calendar)}</small>
    </div>
    <div>
      <strong>"{finding.explained.size} set aside"</strong>
      <small data-tip="Unaffected cards that were used there in the same weeks">
        "{finding.at_risk.size} more at risk"
      </small>
    </div>
    <button
      class="small"
      aria-label="Reopen {words.name(suspect, desk.case.setting)}"
      on.click={desk.reopen(suspect)}
    >
      "Reopen"
    </button>
  </li>
}
