// The ranked list of suspects.
import fields
import extra/data_table
import ../desk
import ../quarter { DateWindow }
import ../ranking { Filter, Lead }
import ../setting { ShopIndex }
import ../tally { Share, Tally }
import ../words

// What the table sorts and searches by. The cells are drawn from the lead that has this `rank`.
data LeadRow { rank: Int, merchant: Text, weeks: Text, shares: F64, gap: F64 }
LeadRow is fields.Fields

fn row_for(rank: Int, lead: Lead) -> LeadRow {
  (suspect, tally) = (lead.best.suspect, lead.best.tally)
  LeadRow {
    rank,
    merchant: desk.label(suspect.shop),
    weeks: desk.calendar.format("%F", suspect.window.start()),
    shares: tally.affected.percent(),
    gap: tally.points(),
  }
}

pub view LeadTable() {
  live columns = [
    data_table.column("rank", "#", searchable: false),
    data_table.column("merchant", "Merchant"),
    data_table.column("weeks", "Weeks", searchable: false),
    data_table.column("shares", "Cards used there", searchable: false),
    data_table.column("gap", "Gap", searchable: false),
  ]
  var query = data_table.Query { page_size: 10 }
  live rows = List.filled_by(desk.leads.size, i => row_for(i + 1, desk.leads[i]))
  live table = data_table.table(
    @rows,
    row => row.merchant,
    @columns,
    @query,
    default_sort: "rank",
    on.query: @query = value,
  )

  task return_to_first_page {
    restart on desk.filter

    @query = @query.with_page(1)
  }

  // A search or a sort would hide how the list has reordered.
  task return_to_the_ranking {
    restart on desk.key, desk.accepted

    @query = data_table.Query { page_size: @query.page_size }
  }

  <section class="panel leads" aria-label="Suspects">
    <header>
      <hgroup>
        <h2>"Suspects"</h2>
        <p>
          "Each in the weeks when " <span class="key affected">"affected"</span>
          " cards most outstrip " <span class="key unaffected">"unaffected"</span> " ones."
        </p>
      </hgroup>
      <data_table.Search table={@table} label="Find a merchant" class="search"/>
    </header>
    <SetAside/>
    <Notices is_empty={@table.total == 0}/>
    // An empty table's own message would offer to clear filters that it knows nothing about.
    if @table.total != 0 {
      <data_table.Table table={@table} label="Ranked suspects" cards={false}>
        view cell(row, field) {
          if desk.leads.get(row.rank - 1) is some(lead) {
            <Cell rank={row.rank} lead={lead} field={field}/>
          }
        }
      </data_table.Table>
      <data_table.Footer table={@table}/>
    }
  </section>
}

view SetAside() {
  if desk.at_risk_count > 0 {
    <p class="set-aside">
      "{desk.at_risk_count.with_noun("card at risk is", "cards at risk are")} set aside too, which leaves "
      "{desk.not_at_risk_count.with_commas()} of the {desk.unaffected_count.with_noun("unaffected card", "unaffected cards")} to compare."
    </p>
  }
}

// If two notices show, the upper one has the button that clears the filters.
view Notices(is_empty: Bool) {
  if desk.advised == :strong_outside_the_filter {
    <div class="alert warning outside">
      <p>"Nothing here is Strong, but something is Strong outside the filter."</p>
      <ClearFilters class="small"/>
    </div>
    if is_empty { <NoLeads/> }
  } else if is_empty {
    <NoLeads><ClearFilters/></NoLeads>
  } else if desk.advised == :only_luck {
    <p class="alert">"Nothing in this list stands out from luck."</p>
  }
}

// Says why the list is empty. Its children show only while both groups have cards left to compare.
view NoLeads(children: view()) {
  <div class="empty">
    if desk.unexplained_count == 0 {
      <p>"Every misused card has been explained."</p>
    } else if desk.not_at_risk_count == 0 {
      <p>
        "Every unaffected card is at risk under a finding, so none is left to compare with. "
        "Reopen a finding to bring its cards back."
      </p>
    } else {
      if desk.leads.is_empty() {
        <p>"The purchases that count give no reason to suspect any merchant here."</p>
      } else {
        <p>"No merchant on this list has that name."</p>
      }
      children()
    }
  </div>
}

view ClearFilters(...button) {
  if desk.filter != (Filter {}) {
    <button ... on.click={desk.clear_filter()}>"Clear the filters"</button>
  }
}

view Cell(rank: Int, lead: Lead, field: Str) {
  (suspect, tally) = (lead.best.suspect, lead.best.tally)

  match field {
    "rank" => {
      <span class="rank">"{rank}"</span>
      <Movement rank={rank} earlier={desk.earlier_rank(suspect.shop)}/>
    }
    "merchant" => {
      <button
        class="row-link plain merchant"
        aria-current={if desk.open_score?.suspect.shop == suspect.shop { "true" }}
        on.click={open_dossier(suspect.shop)}
      >
        {desk.label(suspect.shop)}
      </button>
      <small>{words.whereabouts(desk.merchants[suspect.shop])}</small>
    }
    "weeks" => {
      <span class="weeks">{desk.calendar.label(suspect.window)}</span>
      <WeekStrip lead={lead}/>
      <StrongerWindow lead={lead}/>
    }
    "shares" => {
      <ShareBar share={tally.affected} group="affected"/>
      <ShareBar share={tally.unaffected} group="unaffected"/>
    }
    else => {
      <strong class="gap">{words.gap(tally)}</strong>
      <StrengthBadge tally={tally}/>
    }
  }
}

view Movement(rank: Int, earlier: Int?) {
  match earlier {
    none => <small class="move up">"new"</small>
    some(was) if was == rank => {}
    some(was) => <small class="move" class.up={was > rank}>
      if was > rank { "▲{was - rank}" } else { "▼{rank - was}" }
    </small>
  }
}

view StrongerWindow(lead: Lead) {
  score = desk.stronger_window(lead) else return
  suspect = score.suspect

  <button class="plain stronger" on.click={open_dossier(suspect.shop, window: suspect.window)}>
    <u>{desk.calendar.label(suspect.window)}</u> " is " <StrengthBadge tally={score.tally}/>
  </button>
}

// The dossier may be out of sight, as it is on a phone, where it's under the list.
fn open_dossier(shop: ShopIndex, window: DateWindow? = none) {
  desk.look_at(shop, window: window)
  Window.scroll_into_view("dossier-top")
}

// A square for each week, which is darker where that week's gap is wider.
view WeekStrip(lead: Lead) {
  <span class="strip" aria-hidden="true">
    for week, score in lead.scores_of_length(1) key week {
      <i
        class.inside={lead.best.suspect.window.has_week(score.suspect.window.first)}
        style.--heat="{(score.tally.points() / 25.0).clamp(0.0, 1.0).round_to(2)}"
      ></i>
    }
  </span>
}

view ShareBar(share: Share, group: Literal) {
  <span class="share {group}">
    <span class="track"><i style.width="{share.percent()}%"></i></span>
    <span class="figure">{words.percent(share)}</span>
    <span class="sr-only">" of {group} cards"</span>
  </span>
}

pub view StrengthBadge(tally: Tally) {
  strength = desk.strength(tally)

  <span
    class="badge strength"
    class.danger={strength == :strong}
    class.warning={strength == :possible}
  >
    {strength.label}
  </span>
}
