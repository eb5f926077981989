// The cards behind a suspect's count, each with a timeline of its visits.
import fields
import extra/data_table
import extra/data_table/pagination { Pagination }
import ../audit { Role }
import ../cards { Card, Suspect }
import ../desk
import ../quarter { Minute, minutes_a_week }
import ./statement

// The table would put card "9" before "10", so it sorts by each card's `position` in text order.
data CardRow { position: Int, first_fraud: Int? }
CardRow is fields.Fields

pub view Evidence(suspect: Suspect) {
  live counts = audit.audit(desk.remaining, suspect)
  live used = audit.cards_used_at(desk.remaining, suspect).sorted_by(card => card.number[..])

  <div class="part">
    <h3>"The cards behind it"</h3>
    <p class="audit">
      "Affected cards made {@counts.purchases.with_noun("purchase", "purchases")} here in these weeks. "
      "Less {@counts.too_late} from the first fraud on, and {@counts.repeats.with_noun("repeat", "repeats")}, that leaves "
      <strong>{@counts.counted.with_noun("card", "cards")}</strong>
      "."
    </p>
    if not @used.is_empty() {
      <p class="legend">
        <span><i class="mark counted"></i>"Counts"</span>
        <span><i class="mark repeat"></i>"Repeat"</span>
        <span><i class="mark elsewhere"></i>"Other visit"</span>
        <span><i class="mark too_late"></i>"Too late"</span>
        <span><i class="mark fraud"></i>"First fraud"</span>
      </p>
      <CardTable key={(desk.key, suspect)} cards={@used} suspect={suspect}/>
    }
  </div>
}

view CardTable(cards: List<Card>, suspect: Suspect) {
  live has_long_cards = cards.any(card => card.number.char_count() > 6)
  live columns = [
    data_table.column("position", "Card", width: if @has_long_cards { 140 } else { 80 }),
    data_table.column("visits", "Visits to this shop", has_data: false),
    data_table.column("first_fraud", "First fraud", width: 116),
  ]
  live rows = List.filled_by(cards.size, position => CardRow {
    position,
    first_fraud: cards[position].first_fraud,
  })

  var query = data_table.Query { page_size: 10 }
  live table = data_table.table(
    @rows,
    row => "{row.position}",
    @columns,
    @query,
    default_sort: "position",
    on.query: @query = value,
  )

  <data_table.Table
    table={@table}
    label="Cards used here"
    cards={false}
    class="evidence"
    class.long-cards={@has_long_cards}
  >
    view cell(row, field) {
      card = cards.get(row.position) else return
      match field {
        "position" => <button
          class="row-link plain"
          aria-label="Card {card.number}"
          on.click={statement.open(card.number)}
        >
          {desk.case.card_label(card.number)}
        </button>
        "visits" => <Timeline card={card} suspect={suspect}/>
        else => if card.first_fraud is some(at) { {desk.calendar.day_label(at)} }
      }
    }
  </data_table.Table>
  if @table.page_count > 1 {
    <Pagination
      label="Pages of cards"
      page={@table.page_number}
      page_count={@table.page_count}
      on.change={@query = @query.with_page(value)}
    />
  }
}

view Timeline(card: Card, suspect: Suspect) {
  start = position(suspect.window.start())

  <span
    class="timeline"
    role="img"
    aria-label={if card.points_to(suspect) { "Counts" } else { "Too late to count" }}
  >
    <span
      class="band"
      style.left="{start}%"
      style.width="{position(suspect.window.length() * minutes_a_week)}%"
    ></span>
    for i, mark in marks(card, suspect) key i {
      <i class="mark {mark.role.name}" style.left="{position(mark.at)}%"></i>
    }
    if card.first_fraud is some(at) { <i class="mark fraud" style.left="{position(at)}%"></i> }
  </span>
}

data Mark { role: Role, at: Minute }

// A card may have thousands of purchases at a shop, so those of a kind share a mark for each hour.
fn marks(card: Card, suspect: Suspect) -> List<Mark> {
  var found = Map<(Role, Int), Mark>()
  for i, role in audit.roles(card, suspect) {
    purchase = card.purchases[i]
    if purchase.shop != suspect.shop { continue }
    _ = found.get_or_insert((role, purchase.at / 60), Mark { role, at: purchase.at })
  }

  found.values()
}

// How far through the quarter a minute is, in percent.
fn position(minute: Minute) -> F64 {
  (100.0 * F64(minute) / F64(quarter.minute_count)).round_to(1)
}
