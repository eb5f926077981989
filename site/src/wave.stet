// The affected cards, stacked by the day of their first fraud.
import ./cards { Card, Suspect }
import ./findings
import ./quarter { Minute, minutes_a_day }

// A card was set aside by the finding at this position, or would be by the open suspect, or
// neither.
pub type Standing = set_aside(Int) | suspected | unexplained

pub data Tile { number: Int, standing: Standing }
pub data Day { start: Minute, tiles: List<Tile> }

// The days run from the Monday before the earliest fraud to the end of the quarter.
pub fn by_day(cards: [Card], accepted: [Suspect], open: Suspect?) -> List<Day> {
  earliest = cards.filter_map(card => card.first_fraud).min() else return []
  first_day = earliest / quarter.minutes_a_week * 7
  var days = List.filled_by(quarter.week_count * 7 - first_day, i => {
    Day { start: (first_day + i) * minutes_a_day, tiles: [] }
  })

  for card in cards {
    first_fraud = card.first_fraud else continue
    tile = Tile { number: card.number, standing: standing(card, accepted, open) }
    days[first_fraud / minutes_a_day - first_day].tiles.push(tile)
  }

  for edit day in days { day.tiles.sort_by(tile => layer(tile.standing)) }
  days
}

fn standing(card: Card, accepted: [Suspect], open: Suspect?) -> Standing {
  if findings.explained_by(accepted, card) is some(at) { return :set_aside(at) }
  if open is some(suspect) and findings.explains(suspect, card) { :suspected } else { :unexplained }
}

// Cards of one color lie together, with the earliest finding's at the bottom.
fn layer(of: Standing) -> (Int, Int) {
  match of {
    :set_aside(at) => (0, at)
    :suspected => (1, 0)
    :unexplained => (2, 0)
  }
}
