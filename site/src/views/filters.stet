import ../desk
import ../setting { Terminal }

pub view Filters() {
  <div class="filters">
    <div class="choices" role="group" aria-label="Region">
      <span>"Region"</span>
      <Choice
        label="All regions"
        is_on={desk.filter.region is none}
        on.pick={desk.set_region(none)}
      />
      for region in desk.case.setting.regions {
        <Choice
          label={region}
          is_on={desk.filter.region == region}
          on.pick={desk.set_region(region)}
        />
      }
    </div>
    <div class="choices" role="group" aria-label="Terminal type">
      <span>"Terminal"</span>
      <Choice
        label="All types"
        is_on={desk.filter.terminal is none}
        on.pick={desk.set_terminal(none)}
      />
      for terminal in Terminal.all {
        <Choice
          label={terminal.label}
          is_on={desk.filter.terminal == terminal}
          on.pick={desk.set_terminal(terminal)}
        />
      }
    </div>
  </div>
}

view Choice(label: Str, is_on: Bool, on.pick) {
  <button class="plain" aria-pressed={is_on} on.click={on.pick()}>{label}</button>
}
