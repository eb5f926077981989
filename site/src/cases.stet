// The cases that can be worked on. A made-up case's number decides everything in it.
import codec
import random
import sha256
import ./cards { Card, Suspect }
import ./intake
import ./practice
import ./purchase_file
import ./quarter { DateWindow, Week }
import ./simulation { Leak, Plot }
import ./setting { Setting, Terminal }
import ./town { Shop, town_setting }

const last_number = 9999

pub type CaseNumber = Int where 1 <= it <= last_number

pub type Case {
  pub readonly origin: Origin,
  pub readonly setting: Setting,
  pub readonly cards: List<Card>,
}

pub type Origin = made_up(MadeUp) | file(FileSummary)

pub type MadeUp { pub readonly number: CaseNumber, sources: List<Suspect> }

// Where the details really leaked. package.stet lets only the answer ask.
pub fn MadeUp.true_sources(self) -> [Suspect] { @sources }

// `digest` is a hash of the file's contents, and `used` and `left_out` count its rows.
pub data FileSummary { name: Text, digest: Text, used: Int, left_out: Int }

// What a case's findings are saved under. A file's name is no part of it.
pub type CaseKey = made_up(CaseNumber) | file(digest: Text)

pub fn Case.key(self) -> CaseKey {
  match @origin {
    :made_up(made_up) => :made_up(made_up.number)
    :file(file) => :file(digest: file.digest)
  }
}

// What it's called on the menu.
pub fn Case.title(self) -> Text {
  match @origin {
    :made_up(made_up) => title(made_up.number)
    :file(file) => file.name
  }
}

// How the names of its downloads begin.
pub fn Case.file_stem(self) -> Text {
  match @origin {
    :made_up(made_up) => "case-{made_up.number}"
    :file(file) => file.name.cut_last('.').0
  }
}

// A made-up card is known by its last four digits.
pub fn Case.card_label(self, number: Str) -> Text {
  if @origin is :made_up(_) { "•• {number}" } else { number }
}

// The first few cases are written by hand, and the rest are drawn at random.
pub table Story | title: Str        | brief: Str {
  autumn_wave   | "The autumn wave" | "Accept the suspect that you believe in, and see who’s left."
  plain_sight   | "In plain sight"  | "A busy shop can hide a leak in just one type of terminal. Try the terminal filter before you accept anyone."
  three_gangs   | "A bad quarter"   | "There are too many reports for one shop to explain. Keep going until only chance is left."
  rumor         | "The rumor"       | "The local paper blames Colossal Superstore, since nearly every victim shops there. Is it right?"
  by_hand       | "Eighteen cards"  | "That’s few enough to check by hand, and too few to rule out luck."
}

pub fn read_number(text: Str) -> CaseNumber? { CaseNumber.of(try text.to_int()) }

pub fn draw_number() -> CaseNumber {
  claim story(result) is none

  Story.all.size + 1 + Random.below(last_number - Story.all.size)
}

pub fn story(number: CaseNumber) -> Story? { Story.all.get(number - 1) }

pub fn title(number: CaseNumber) -> Text { story(number)?.title else "Random case {number}" }

pub fn brief(number: CaseNumber) -> Str {
  story(number)?.brief else "This case was drawn at random. It may have up to three leaks, or none."
}

pub fn open(number: CaseNumber) -> Case {
  match story(number) {
    some(:autumn_wave) => simulate(number, 0.02, [
      leak(:gull_fuel, 2, 4, 0.6, terminal: :pump),
      leak(:boathouse, 6, 7, 0.3),
    ])
    some(:plain_sight) => simulate(number, 0.04, [leak(:colossal, 4, 5, 0.4, terminal: :kiosk)])
    some(:three_gangs) => simulate(number, 0.02, [
      leak(:clock_atm, 1, 3, 0.5),
      leak(:pawprint, 4, 7, 0.5),
      leak(:starlite, 7, 8, 0.4),
    ])
    some(:rumor) => simulate(number, 0.1, [])
    some(:by_hand) => in_town(number, practice.make_cards(), practice.sources)
    none => {
      leaks = draw_leaks(number)
      simulate(number, if leaks.is_empty() { 0.1 } else { 0.025 }, leaks)
    }
  }
}

pub fn open_file(name: Str, contents: [u8]) -> Case {
  taken = intake.take_in(purchase_file.read(contents))
  digest = codec.hex(sha256.sha256(contents))
  summary = FileSummary { name, digest, used: taken.used, left_out: taken.left_out }
  Case { origin: :file(summary), setting: taken.setting, cards: taken.cards }
}

fn in_town(number: CaseNumber, take cards: List<Card>, take sources: List<Suspect>) -> Case {
  Case { origin: :made_up(MadeUp { number, sources }), setting: town_setting, cards }
}

fn simulate(number: CaseNumber, stray_rate: F64, leaks: List<Leak>) -> Case {
  cards = simulation.make_cards(number, Plot { leaks, stray_rate })
  in_town(number, cards, leaks.map(leak => leak.source))
}

fn leak(shop: Shop, first: Week, last: Week, misuse_rate: F64, terminal: Terminal? = none) -> Leak {
  Leak {
    source: Suspect { shop: shop.index(), window: DateWindow { first, last }, terminal },
    misuse_rate,
  }
}

// A leak goes in a shop of middling size, where it has enough victims to find.
fn draw_leaks(number: CaseNumber) -> List<Leak> {
  var rng = random.stream(number, 1)
  leak_count = [0, 1, 1, 2, 2, 2, 3, 3][rng.below(8)]
  var leaks = List<Leak>()
  for shop in rng.sample(Shop.all.filter(shop => 5 <= shop.draw <= 14), leak_count) {
    length = rng.between(2, quarter.longest_window)
    first = rng.between(0, simulation.first_week_of_fraud - length)
    terminal = if shop.trade.usual != shop.trade.other { some(shop.trade.usual) } else { none }
    leaks.push(leak(shop, first, first + length - 1, 0.4 + 0.2 * rng.float(), terminal: terminal))
  }

  leaks
}
