// The state of the case: what happened, and how much of it has been explained.
import ../cases
import ../desk
import ./findings_bar { FindingsBar }
import ./wave_chart { WaveChart }

pub view Briefing() {
  <section class="briefing" aria-label="The case">
    <div class="story">
      <h2>"{desk.affected_count} cards were misused. " <em>{question()}</em></h2>
      <p>
        "The bank has 13 weeks of made-up purchases for them, and for "
        "{desk.unaffected_count.with_commas()} unaffected cards. {cases.brief(desk.number)}"
      </p>
    </div>
    <WaveChart/>
    <FindingsBar key={desk.number}/>
  </section>
}

fn question() -> Text {
  if desk.accepted.is_empty() { return "Where did they leak?" }
  match desk.unexplained_count {
    0 => "All are explained."
    1 => "1 is still unexplained."
    else => "{desk.unexplained_count} are still unexplained."
  }
}
