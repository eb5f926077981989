// Every merchant's popularity against its share of the affected cards, in the open suspect's weeks.
import ../cards { Suspect }
import ../desk
import ../ranking
import ../tally { Score }
import ../words
import ./scale

pub view Popularity(open: Suspect) {
  live window = open.window
  live scores = ranking.survey(desk.remaining, desk.merchants, desk.filter, @window)
  live top = scale.top_for(@scores)
  live busiest = @scores.max_by(score => score.tally.unaffected.visitors)?.suspect.shop

  <section class="panel popularity" aria-label="Popularity">
    <hgroup>
      <h2>"Popular, or suspicious?"</h2>
      <p>
        "Each dot is a merchant during {desk.calendar.label(@window)}. Being busy moves one along the line. "
        "Only its height above the line counts."
      </p>
    </hgroup>
    <div class="chart">
      <span class="axis-title up">"Share of affected cards"</span>
      <div class="plot">
        <Grid top={@top}/>
        for score in @scores key score.suspect.shop {
          shop = score.suspect.shop
          <Dot score={score} top={@top} is_open={shop == open.shop} is_busiest={@busiest == shop}/>
        }
      </div>
      <span class="axis-title across">"Share of unaffected cards"</span>
    </div>
  </section>
}

view Grid(top: Int) {
  <svg viewBox="0 0 100 100" preserveAspectRatio="none" aria-hidden="true">
    <path class="excess" d="M0 100 V0 H100 Z"/>
    <path class="rule" d="M0 50 H100 M50 0 V100 M0 0 H100 V100"/>
    <path class="equal" d="M0 100 L100 0"/>
  </svg>
  for step in 0..=2 {
    <small class="tick left" style.bottom="{step * 50}%">"{top * step / 2}%"</small>
    <small class="tick below" style.left="{step * 50}%">"{top * step / 2}%"</small>
  }
}

// The open shop has a stem down to the line, which is as long as its gap.
view Dot(score: Score, top: Int, is_open: Bool, is_busiest: Bool) {
  (suspect, tally) = (score.suspect, score.tally)
  (x, y) = (scale.extent(tally.unaffected, top), scale.extent(tally.affected, top))
  label = "{desk.label(suspect.shop)}: {words.shares(tally)}"
  is_flipped = x > 60.0

  if is_open {
    <i
      class="stem"
      style.left="{x}%"
      style.bottom="{min(x, y)}%"
      style.height="{(y - x).abs().round_to(1)}%"
    ></i>
  }
  <button
    class="plain dot"
    class.strong={desk.strength(tally) == :strong}
    aria-pressed={is_open}
    aria-label={label}
    data-tip={label}
    style.left="{x}%"
    style.bottom="{y}%"
    on.click={desk.look_at(suspect.shop, window: suspect.window)}
  >
    if is_open or is_busiest {
      <span
        class="name"
        class.flipped={is_flipped}
        style.--room="{if is_flipped { x } else { 100.0 - x }}"
      >
        {desk.label(suspect.shop)}
      </span>
    }
  </button>
}
