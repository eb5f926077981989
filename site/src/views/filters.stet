import ../desk
import ../setting { Terminal }

// Any more would fill a phone's screen.
const most_region_buttons = 8

pub view Filters() {
  <div class="filters">
    <div class="choices" role="group" aria-label="Region">
      <span>"Region"</span>
      if desk.case.setting.regions.size > most_region_buttons {
        <RegionMenu/>
      } else {
        <RegionButtons/>
      }
    </div>
    <div class="choices" role="group" aria-label="Terminal type">
      <span>"Terminal"</span>
      <Choice
        label="All types"
        is_on={desk.filter.terminal is none}
        on.pick={desk.set_terminal(none)}
      />
      for terminal in Terminal.all {
        <Choice
          label={terminal.label}
          is_on={desk.filter.terminal == terminal}
          on.pick={desk.set_terminal(terminal)}
        />
      }
    </div>
  </div>
}

view RegionButtons() {
  <Choice label="All regions" is_on={desk.filter.region is none} on.pick={desk.set_region(none)}/>
  for region in desk.case.setting.regions {
    <Choice label={region} is_on={desk.filter.region == region} on.pick={desk.set_region(region)}/>
  }
}

// No region's name is empty, so that stands for all of them.
view RegionMenu() {
  <select
    aria-label="Choose a region"
    value={desk.filter.region else ""}
    on.change={desk.set_region(if value.is_empty() { none } else { some(value) })}
  >
    <option value="">"All regions"</option>
    for region in desk.case.setting.regions { <option value={region}>{region}</option> }
  </select>
}

view Choice(label: Str, is_on: Bool, on.pick) {
  <button class="plain" aria-pressed={is_on} on.click={on.pick()}>{label}</button>
}
