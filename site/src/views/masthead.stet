import icons { Icon }
import ../cases { CaseNumber, Story }
import ../desk
import ../notebook
import ./help { Help }
import ./opener { OpenButton }

const written_cases: List<CaseNumber> = List.filled_by(Story.all.size, i => i + 1)

pub view Masthead() {
  var shows_help = false

  <header class="masthead">
    <h1><Icon name={icons.scan_search}/>"Common Purchase Point Finder"</h1>
    <CaseMenu/>
    <OpenButton/>
    <button class="ghost" on.click={desk.open_random_case()}>
      <Icon name={icons.dices}/>"Random case"
    </button>
    <button class="ghost" on.click={@shows_help = true}>
      <Icon name={icons.circle_help}/>"How it works"
    </button>
  </header>
  if @shows_help { <Help on.close={@shows_help = false}/> }
}

view CaseMenu() {
  live open_number = if desk.opened?.origin is some(:made_up(made_up)) {
    some(made_up.number)
  } else {
    none
  }

  live chosen = if @open_number is some(number) { "{number}" } else { desk.her_address }

  <select aria-label="Case" value={@chosen} on.change={choose(value)}>
    for number in on_the_menu(@open_number) {
      <option value="{number}">{cases.title(number)}</option>
    }
    if desk.her_case is not none or desk.opened is none {
      <option value={desk.her_address}>{desk.her_case?.title() else "No file open"}</option>
    }
  </select>
}

// A random case is on the menu while it's open, and for as long as it has findings.
fn on_the_menu(open_number: CaseNumber?) -> List<CaseNumber> {
  var numbers = Set.of(written_cases + notebook.started_cases)
  if open_number is some(number) { _ = numbers.add(number) }
  numbers.keys()
}

fn choose(value: Str) {
  if cases.read_number(value) is some(number) {
    desk.open_case(number)
  } else {
    desk.return_to_her_case()
  }
}
