// Every misused card, colored by whether it has been explained.
import ../desk
import ../quarter { day_label }
import ../wave { Tile }
import ./statement

pub view WaveChart() {
  live days = wave.by_day(desk.case.cards, desk.accepted, desk.open_score?.suspect)
  live tallest = @days.map(day => day.tiles.size).max() else 0

  <figure class="wave" style.--tallest="{max(@tallest, 1)}">
    <figcaption class="legend">
      <span>"Each misused card, on the day of its first fraud"</span>
      if desk.open_score is some(score) {
        <span class="key affected">"{score.suspect.shop.label} would explain"</span>
      }
      <span class="key unexplained">"Left over"</span>
    </figcaption>
    <div class="days">
      for i, day in @days key i {
        <div class="day">
          for tile in day.tiles key tile.number { <CardTile tile={tile}/> }
          if i % 7 == 0 { <small>{day_label(day.start)}</small> }
        </div>
      }
    </div>
  </figure>
}

// There are too many tiles to tab through. The dossier's table opens the same cards by keyboard.
view CardTile(tile: Tile) {
  <button
    tabindex="-1"
    class={match tile.standing {
      :set_aside(at) => "plain tile source-{at % 5}"
      :suspected => "plain tile affected"
      :unexplained => "plain tile unexplained"
    }}
    data-tip="Card {tile.number}"
    aria-label="Card {tile.number}"
    on.click={statement.open(tile.number)}
  ></button>
}
