// The state of the case: what happened, and how much of it has been explained.
import ../cases
import ../desk
import ../findings { Finding }
import ../words
import ./wave_chart { WaveChart }

pub view Briefing() {
  <section class="briefing" aria-label="The case">
    <div class="story">
      <h2>"{desk.affected_count} cards were misused. " <em>{question()}</em></h2>
      <p>
        "The bank has a quarter of made-up purchases for them, and for "
        "{desk.unaffected_count.with_commas()} unaffected cards. {cases.brief(desk.number)}"
      </p>
    </div>
    <WaveChart/>
    <ol class="findings" aria-label="Findings" tabindex="-1">
      for at, finding in desk.found key at { <FindingCard at={at} finding={finding}/> }
    </ol>
  </section>
}

fn question() -> Text {
  if desk.accepted.is_empty() { return "Where did they leak?" }
  match desk.unexplained_count {
    0 => "All are explained."
    1 => "1 is still unexplained."
    else => "{desk.unexplained_count} are still unexplained."
  }
}

view FindingCard(at: Int, finding: Finding) {
  suspect = finding.suspect

  <li class="finding source-{at % 5}">
    <div>
      <strong>{suspect.shop.label}</strong>
      <small>{words.scope(suspect)}</small>
    </div>
    <div>
      <strong>"{finding.explained.size} set aside"</strong>
      <small>"{finding.exposed.size} more at risk"</small>
    </div>
    <button class="small" aria-label="Reopen {words.name(suspect)}" on.click={desk.reopen(suspect)}>
      "Reopen"
    </button>
  </li>
}
