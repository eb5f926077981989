// A dialog with one card's purchases, and what each of them means for the open suspect.
import fields
import extra/data_table
import widgets/dialog
import ../audit { Role }
import ../cards { Card, Purchase, Suspect }
import ../desk
import ../findings
import ../quarter { Minute }
import ../words

var card_number: Text? = none

task close_with_its_case {
  restart on desk.key

  @card_number = none
}

pub fn open(number: Str) { @card_number = number }

pub view StatementDialog() {
  card = desk.case.cards.first_where(card => @card_number == card.number) else return

  <dialog.Dialog class="statement" aria-label="Card statement" on.close={@card_number = none}>
    <header>
      <hgroup>
        <h2>
          "Card {desk.case.card_label(card.number)}, with {card.purchases.size.with_noun("purchase", "purchases")}"
        </h2>
        <p class="standing">{describe(card, desk.accepted)}</p>
      </hgroup>
      <button on.click={@card_number = none}>"Close"</button>
    </header>
    <Purchases card={card} suspect={subject(card)}/>
  </dialog.Dialog>
}

// A card that a finding explains is read against that finding.
fn subject(card: Card) -> Suspect? {
  if findings.explained_by(desk.accepted, card) is some(at) { return desk.accepted[at] }
  desk.open_score?.suspect
}

fn describe(card: Card, accepted: [Suspect]) -> Text {
  first_fraud = card.first_fraud else return "It hasn’t been misused."
  ending = match findings.explained_by(accepted, card) {
    some(at) => "Explained by {words.name(accepted[at], desk.case.setting)}."
    none => "Still unexplained."
  }

  "First misused on {when_label(first_fraud, card.has_first_fraud_time())}. {ending}"
}

fn when_label(at: Minute, has_time: Bool) -> Text {
  if has_time { desk.calendar.time_label(at) } else { desk.calendar.day_label(at) }
}

data PurchaseRow { position: Int, merchant: Text, terminal: Text, cents: Int }
PurchaseRow is fields.Fields

fn row_for(position: Int, purchase: Purchase) -> PurchaseRow {
  PurchaseRow {
    position,
    merchant: desk.label(purchase.shop),
    terminal: purchase.terminal.label,
    cents: purchase.cents,
  }
}

view Purchases(card: Card, suspect: Suspect?) {
  live columns = [
    data_table.column("merchant", "Merchant"),
    data_table.column("position", "When"),
    data_table.column("terminal", "Terminal"),
    data_table.column("cents", "Amount"),
    data_table.column("note", "Note", has_data: false),
  ]
  live rows = List.filled_by(card.purchases.size, i => row_for(i, card.purchases[i]))
  live roles = audit.roles(card, suspect)
  var query = data_table.Query { page_size: 100 }
  live table = data_table.table(
    @rows,
    row => "{row.position}",
    @columns,
    @query,
    default_sort: "position",
    on.query: @query = value,
  )

  <data_table.Table table={@table} label="Purchases" class="purchases">
    view cell(row, field) {
      purchase = card.purchases[row.position]
      match field {
        "position" => "{when_label(purchase.at, purchase.has_time)}"
        "cents" => "{words.dollars(row.cents)}"
        "note" => <Note purchase={purchase} role={@roles[row.position]}/>
        else => "{@table.cell_text(row, field)}"
      }
    }
  </data_table.Table>
  if @table.page_count > 1 { <data_table.Footer table={@table}/> }
}

view Note(purchase: Purchase, role: Role) {
  match role {
    :counted => <span class="note badge warning">"Counts"</span>
    :repeat => <span class="note badge">"Repeat"</span>
    :too_late if purchase.is_fraud => <span class="note badge danger">"Fraud"</span>
    :too_late => <span class="note muted">"Too late to count"</span>
    :elsewhere => {}
  }
}
