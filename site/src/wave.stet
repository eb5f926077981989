// The affected cards, stacked by the day of their first fraud.
import ./cards { Card, Suspect }
import ./findings
import ./quarter { Minute, minutes_a_day }

// A card was set aside by the finding at this position, or would be by the open suspect, or
// neither.
pub type Standing = set_aside(Int) | suspected | unexplained

pub data Tile { number: Text, standing: Standing }
pub data Day { start: Minute, tiles: List<Tile> }

spec fn tiles_on(start: Minute, cards: [Card], accepted: [Suspect], open: Suspect?) -> [Tile] {
  cards
    .filter(card => card.first_fraud is some(at) and start <= at < start + minutes_a_day)
    .map(card => Tile { number: card.number, standing: standing(card, accepted, open) })
}

// The days run from the Monday before the earliest fraud to the end of the quarter.
pub fn by_day(cards: [Card], accepted: [Suspect], open: Suspect?) -> List<Day> {
  // Each misused card has one tile, on the day of its first fraud.
  claim every card in cards {
    if card.first_fraud is some(at) {
      result.any(day => day.start <= at < day.start + minutes_a_day)
    }
  }

  claim every day in result { day.start % minutes_a_day == 0 }
  claim every i in 1..result.size { result[i].start == result[i - 1].start + minutes_a_day }
  claim every day in result {
    is_permutation(day.tiles, tiles_on(day.start, cards, accepted, open))
  }

  earliest = cards.filter_map(card => card.first_fraud).min() else return []
  first_day = earliest / quarter.minutes_a_week * 7
  var days = List.filled_by(quarter.week_count * 7 - first_day, i => {
    Day { start: (first_day + i) * minutes_a_day, tiles: [] }
  })

  for done, card in cards {
    invariant every day in days {
      day.tiles == tiles_on(day.start, cards[..done], accepted, open)
    }

    first_fraud = card.first_fraud else continue
    tile = Tile { number: card.number, standing: standing(card, accepted, open) }
    days[first_fraud / minutes_a_day - first_day].tiles.push(tile)
  }

  for edit day in days {
    invariant every each_day in days {
      is_permutation(each_day.tiles, tiles_on(each_day.start, cards, accepted, open))
    }

    day.tiles.sort_by(tile => layer(tile.standing))
  }

  days
}

fn standing(card: Card, accepted: [Suspect], open: Suspect?) -> Standing {
  spec credited = findings.explained_by(accepted, card)
  spec is_suspected = open is some(suspect) and findings.explains(suspect, card)
  claim match result {
    :set_aside(at) => credited == some(at)
    :suspected => credited is none and is_suspected
    :unexplained => credited is none and not is_suspected
  }

  if findings.explained_by(accepted, card) is some(at) { return :set_aside(at) }
  if open is some(suspect) and findings.explains(suspect, card) { :suspected } else { :unexplained }
}

// Cards of one color lie together, with the earliest finding's at the bottom.
fn layer(of: Standing) -> (Int, Int) {
  match of {
    :set_aside(at) => (0, at)
    :suspected => (1, 0)
    :unexplained => (2, 0)
  }
}
