// Findings as they're saved in the browser. They're spelled out here, and not encoded by the page's
// code, so a change that would lose what's already saved fails a test.
import test_tabs { BrowserTab }

pub fn saved_in_town(shop: Str, first: Int, last: Int, terminal: Str? = none) -> Text {
  only = if terminal is some(name) { `,"terminal":"` + name + `"` } else { "" }
  `{"shop":"` + shop + `",` + saved_weeks(first, last) + only + "}"
}

// In her file, a merchant is saved by its position among the names.
pub fn saved_in_file(shop: Int, first: Int, last: Int) -> Text {
  `{"shop":` + "{shop}," + saved_weeks(first, last) + "}"
}

fn saved_weeks(first: Int, last: Int) -> Text {
  `"window":{"first":` + "{first}" + `,"last":` + "{last}}"
}

pub const saved_gull_point = saved_in_town("gull_fuel", 2, 3)
pub const saved_pumps = saved_in_town("gull_fuel", 2, 3, terminal: "pump")
pub const saved_boathouse = saved_in_town("boathouse", 6, 7)

// Each of these is a made-up case's number, and its findings.
pub fn notebook_of_cases(cases: [(Int, List<Text>)]) -> Text {
  entries = cases.map(((number, findings)) => "[{number},[{findings.join(",")}]]")
  `{"accepted":[` + entries.join(",") + "]}"
}

pub fn notebook_of_file(digest: Str, findings: [Text]) -> Text {
  `{"accepted":[],"accepted_in_files":{"` + digest + `":[` + findings.join(",") + "]}}"
}

// Saves findings for the eighteen cards as another tab would, a moment before this one hears of it.
pub fn save_unheard(tab: BrowserTab, findings: List<Text>) {
  tab.store(:unsent, "findings", notebook_of_cases([(5, findings)]), is_heard: false)
}
