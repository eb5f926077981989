// The state of the case: what happened, and how much of it has been explained.
import ../cases
import ../desk
import ./findings_bar { FindingsBar }
import ./wave_chart { WaveChart }

pub view Briefing() {
  unaffected = desk.unaffected_count.with_noun("unaffected card", "unaffected cards")

  <section class="briefing" aria-label="The case">
    <div class="story">
      <h2>
        "{desk.affected_count.with_noun("card was", "cards were")} misused. " <em>{question()}</em>
      </h2>
      match desk.case.origin {
        :made_up(made_up) => <p>
          "The bank has 13 weeks of made-up purchases for them, and for {unaffected}. {cases.brief(made_up.number)}"
        </p>
        :file(file) => {
          <p>
            <strong>{file.name}</strong>
            " also has {unaffected}. Its 13 weeks are {desk.calendar.span()}, with "
            "{file.used.with_noun("row", "rows")} used and {file.left_out.with_commas()} left out."
          </p>
          <p>
            "Choose unaffected cards that are used about as much as the misused ones, or busy shops "
            "will look guilty."
          </p>
        }
      }
    </div>
    <WaveChart/>
    <FindingsBar key={desk.key}/>
  </section>
}

fn question() -> Text {
  if desk.accepted.is_empty() {
    return "Where did {if desk.affected_count == 1 { "it" } else { "they" }} leak?"
  }

  match desk.unexplained_count {
    0 => "All are explained."
    1 => "1 is still unexplained."
    else => "{desk.unexplained_count.with_commas()} are still unexplained."
  }
}
