// Makes up a quarter of shopping, and then has some of the cards misused.
import random { Rng }
import ./cards { Card, Purchase, Suspect }
import ./quarter { Minute, minute_count, minutes_a_day, minutes_a_week }
import ./town { Region, Shop }

const card_count = 1200
const home_regions = [Region.harbor, :old_town, :northgate, :riverside]
const thieves_shops = [Shop.voltage, :giftwise, :voltage, :giftwise, :everything]

// Stolen details are sold in bulk, so they're all misused in the last weeks of the quarter.
pub const first_week_of_fraud = 9

// Details were stolen at `source`, and `misuse_rate` of the cards that it took are then misused.
pub data Leak { source: Suspect, misuse_rate: F64 }

// `stray_rate` of all cards are misused for a reason that has nothing to do with any shop.
pub data Plot { leaks: List<Leak>, stray_rate: F64 }

pub fn make_cards(seed: Int, plot: Plot) -> List<Card> {
  var rng = random.new(seed)
  numbers = rng.sample(List.filled_by(9000, i => 1000 + i), card_count)
  var cards = List<Card>()
  for number in numbers {
    var purchases = go_shopping(edit rng)
    if is_stolen(edit rng, purchases, plot) { purchases.append(misuse(edit rng)) }
    purchases.sort_by(purchase => purchase.at)
    cards.push(Card("{number}", purchases))
  }

  cards
}

// A trip that takes in one shop often takes in its neighbors. So the innocent shops beside a leak
// share its victims, and look guilty until those cards are set aside.
fn go_shopping(edit rng: Rng) -> List<Purchase> {
  habits = make_habits(edit rng)
  var purchases = List<Purchase>()
  for _ in 0..rng.between(12, 30) {
    goal = Shop.all[rng.weighted(habits) else panic("every shop has some draw")]
    var at = rng.below(quarter.week_count * 7) * minutes_a_day + rng.between(7 * 60, 20 * 60)
    for shop in streets[goal.street] {
      if shop != goal and not rng.chance(0.45) { continue }
      purchases.push(buy(edit rng, shop, at))
      at += rng.between(5, 40)
    }
  }

  purchases
}

const streets: List<List<Shop>> =
  List.filled_by(Shop.all.size, street => { Shop.all.filter(shop => shop.street == street) })

// Returns how likely one person is to set out for each shop. People favor their own region.
fn make_habits(edit rng: Rng) -> List<F64> {
  home = home_regions[rng.below(home_regions.size)]
  var habits = List<F64>()
  for shop in Shop.all {
    nearness = if shop.region == home {
      2.2
    } else if home_regions.has(shop.region) {
      0.6
    } else {
      1.0
    }

    habits.push(F64(shop.draw) * nearness * (0.4 + 1.2 * rng.float()))
  }

  habits
}

fn buy(edit rng: Rng, shop: Shop, at: Minute) -> Purchase {
  terminal = if rng.chance(0.65) { shop.trade.usual } else { shop.trade.other }
  price = shop.trade.typical_cents * rng.between(30, 200) / 100

  // A cash machine gives whole twenty-dollar bills.
  cents = if terminal == :atm { price - price % 2000 } else { price }
  Purchase { shop: shop.index(), terminal, at, cents }
}

fn is_stolen(edit rng: Rng, purchases: [Purchase], plot: Plot) -> Bool {
  for leak in plot.leaks {
    was_exposed = purchases.any(purchase => leak.source.took(purchase))
    if was_exposed and rng.chance(leak.misuse_rate) { return true }
  }

  rng.chance(plot.stray_rate)
}

// A thief makes a few large purchases within hours of each other.
fn misuse(edit rng: Rng) -> List<Purchase> {
  var at = rng.between(first_week_of_fraud * minutes_a_week, minute_count - minutes_a_day)
  var purchases = List<Purchase>()
  for _ in 0..rng.between(1, 3) {
    shop = thieves_shops[rng.below(thieves_shops.size)]
    cents = rng.between(9000, 60_000)
    purchases.push(Purchase { shop: shop.index(), terminal: :web, at, cents, is_fraud: true })
    at += rng.between(3, 180)
  }

  purchases
}
