// A shop's two shares week by week, over a grid from which to choose any of its windows.
import ../desk
import ../quarter { DateWindow, longest_window }
import ../ranking { Lead }
import ../tally { Score }
import ../words
import ./scale

pub view WeekChart(lead: Lead, chosen: DateWindow) {
  weeks = lead.scores_of_length(1)
  top = scale.top_for(weeks)

  <div class="part">
    <h3>"Week by week"</h3>
    <p>"The share of each group that shopped here. Nothing counts after a card’s first fraud."</p>
    <div class="weekly calendar">
      <span class="axis">"{top}%"</span>
      for week, score in weeks key week {
        <Bars score={score} top={top} is_chosen={chosen.has_week(week)}/>
      }
    </div>
    <WeekLabels/>
  </div>
  <div class="part" role="radiogroup" aria-label="Window">
    <h3>"Every window"</h3>
    <p>"The gap in each run of weeks. Choose one to try it. The widest is in bold."</p>
    for length in 1..=longest_window {
      <div class="windows calendar">
        <span class="axis">"{length} wk"</span>
        for score in lead.scores_of_length(length) key score.suspect.window.first {
          <WindowChoice score={score} best={lead.best} is_chosen={score.suspect.window == chosen}/>
        }
      </div>
    }
  </div>
}

view Bars(score: Score, top: Int, is_chosen: Bool) {
  (affected, unaffected) = (score.tally.affected, score.tally.unaffected)
  label = "{desk.calendar.label(score.suspect.window)}: {words.shares(score.tally)}"

  <div class="bars" class.chosen={is_chosen} role="img" aria-label={label} data-tip={label}>
    <i class="affected" style.height="{scale.extent(affected, top)}%"></i>
    <i class="unaffected" style.height="{scale.extent(unaffected, top)}%"></i>
  </div>
}

view WeekLabels() {
  <div class="calendar dates" aria-hidden="true">
    <span></span>
    for week in 0..quarter.week_count - 1 by 2 { <span>{desk.calendar.week_label(week)}</span> }
  </div>
}

// The grid has two columns to a week, so that each choice is centered under its window.
view WindowChoice(score: Score, best: Score, is_chosen: Bool) {
  (suspect, points) = (score.suspect, score.tally.points())
  heat = (points / max(best.tally.points(), 25.0)).clamp(0.0, 1.0)

  <label
    class.best={suspect == best.suspect}
    style.--column="{2 + suspect.window.first + suspect.window.last}"
    style.--heat="{heat.round_to(2)}"
    data-tip="{desk.calendar.label(suspect.window)}: {words.gap(score.tally)} points"
  >
    <input
      type="radio"
      name="window"
      aria-label={desk.calendar.label(suspect.window)}
      checked={is_chosen}
      on.change={desk.look_at(suspect.shop, window: suspect.window)}
    />
    <span>{words.whole_gap(score.tally)}</span>
  </label>
}
