import icons { Icon }
import ../cases { CaseNumber, Story }
import ../desk
import ../notebook
import ./help { Help }
import ./opener { OpenButton }

const written_cases: List<CaseNumber> = List.filled_by(Story.all.size, i => i + 1)

pub view Masthead() {
  var shows_help = false

  // A random case stays on the menu for as long as it has findings.
  live numbers = Set.of(written_cases + notebook.started_cases + [desk.number else 1]).keys()
  live chosen = if desk.number is some(number) { "{number}" } else { desk.her_address }

  <header class="masthead">
    <h1><Icon name={icons.scan_search}/>"Common Purchase Point Finder"</h1>
    <select aria-label="Case" value={@chosen} on.change={choose(value)}>
      for number in @numbers {
        <option value="{number}">{cases.title(number)}</option>
      }
      if desk.her_case is not none or desk.needs_file {
        <option value={desk.her_address}>{desk.her_case?.file?.name else "No file open"}</option>
      }
    </select>
    <OpenButton/>
    <button class="ghost" on.click={desk.open_random_case()}>
      <Icon name={icons.dices}/>"Random case"
    </button>
    <button class="ghost" on.click={@shows_help = true}>
      <Icon name={icons.circle_help}/>"How it works"
    </button>
  </header>
  if @shows_help { <Help on.close={@shows_help = false}/> }
}

fn choose(value: Str) {
  if cases.read_number(value) is some(number) {
    desk.open_case(number)
  } else {
    desk.return_to_her_case()
  }
}
