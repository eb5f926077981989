// Every misused card, colored by whether it has been explained.
import widgets/list_keys
import ../desk
import ../wave { Tile }
import ./colors
import ./statement

// A day with more tiles than this has them side by side, or they'd be too thin to see.
const tallest_stack = 28

// With more weeks than this, only every other one has room for its date on a phone.
const most_dated_weeks = 6

pub view WaveChart() {
  live days = wave.by_day(desk.case.cards, desk.accepted, desk.open_score?.suspect)
  live tallest = @days.map(day => day.tiles.size).max() else 0
  live across = tiles_across(@tallest, @days.size)
  live days_a_date = if @days.size > 7 * most_dated_weeks { 14 } else { 7 }
  live numbers = @days.flat_map(day => day.tiles.map(tile => tile.number))

  // There are too many tiles to tab through, so Tab stops at one, and the arrow keys go on from it.
  var last_focused: Text? = none
  live current = @numbers.find_where(number => @last_focused == number) else 0

  fn move_focus(event: KeyEvent) {
    // With one of these, an arrow is the browser's Back or Forward.
    if event.alt or event.meta { return }
    move = list_keys.move_for(event.key, :row) else return
    next = list_keys.item_after(move, @current, @numbers.size, :stop, _ => true) else return
    event.prevent_default()
    Window.focus_match(".wave .tile", next)
  }

  <figure
    class="wave"
    class.crowded={@tallest > tallest_stack}
    class.long={@days_a_date > 7}
    style.--across="{@across}"
    style.--tallest="{max(@tallest.ceil_div(@across), 1)}"
  >
    <figcaption class="legend">
      <span>"Each misused card, on the day of its first fraud"</span>
      if desk.open_score is some(score) {
        <span class="key affected">"{desk.label(score.suspect.shop)} would explain"</span>
      }
      <span class="key unexplained">"Left over"</span>
    </figcaption>
    <div class="days" role="toolbar" aria-label="Misused cards" on.keydown={move_focus(event)}>
      for i, day in @days key i {
        <div class="day">
          for tile in day.tiles key tile.number {
            <CardTile
              tile={tile}
              is_tab_stop={tile.number == @numbers[@current]}
              on.focus={@last_focused = tile.number}
            />
          }
          if i % @days_a_date == 0 and i + @days_a_date <= @days.size {
            <small>{desk.calendar.day_label(day.start)}</small>
          }
        </div>
      }
    </div>
  </figure>
}

// The chart is about six times as wide as it's tall, so this makes the tiles roughly square.
fn tiles_across(tallest: Int, day_count: Int) -> Int {
  if tallest <= tallest_stack { return 1 }
  (6.0 * F64(tallest) / F64(day_count)).sqrt().ceil().to_int_clamped(1, tallest)
}

view CardTile(tile: Tile, is_tab_stop: Bool, on.focus) {
  <button
    tabindex={if is_tab_stop { 0 } else { -1 }}
    class={match tile.standing {
      :set_aside(at) => "plain tile {colors.of_finding(at)}"
      :suspected => "plain tile affected"
      :unexplained => "plain tile unexplained"
    }}
    data-tip="Card {tile.number}"
    aria-label="Card {tile.number}"
    on.focus={on.focus()}
    on.click={statement.open(tile.number)}
  ></button>
}
