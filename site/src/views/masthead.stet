import icons { Icon }
import ../cases { Story }
import ../desk

pub view Masthead() {
  <header class="masthead">
    <h1><Icon name={icons.scan_search}/>"Common Purchase Point Finder"</h1>
    <select aria-label="Case" value={desk.number} on.change={desk.open_case(value)}>
      for number in 1..=Story.all.size {
        <option value={number}>{cases.title(number)}</option>
      }
      if desk.number >= cases.first_random {
        <option value={desk.number}>{cases.title(desk.number)}</option>
      }
    </select>
    <button class="ghost" on.click={desk.open_random_case()}>
      <Icon name={icons.dices}/>"Random case"
    </button>
  </header>
}
