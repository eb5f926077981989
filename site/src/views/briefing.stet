// The state of the case: what happened, and how much of it has been explained.
import ../cases
import ../desk

pub view Briefing() {
  <section class="briefing" aria-label="The case">
    <div class="story">
      <h2>"{desk.affected_count} cards were misused. " <em>"Where did they leak?"</em></h2>
      <p>
        "The bank has a quarter of made-up purchases for them, and for "
        "{desk.unaffected_count.with_commas()} unaffected cards. {cases.brief(desk.number)}"
      </p>
    </div>
  </section>
}
