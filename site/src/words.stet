// Figures and names, as the page writes them.
import ./cards { Suspect }
import ./quarter { Calendar }
import ./setting { Merchant, Setting }
import ./tally { Share, Tally }

pub fn percent(share: Share) -> Text { "{share.percent().to_fixed(1)}%" }

pub fn shares(tally: Tally) -> Text {
  "{percent(tally.affected)} of affected, {percent(tally.unaffected)} of unaffected"
}

pub fn fraction(share: Share) -> Text {
  "{share.visitors.with_commas()} of {share.cards.with_commas()}"
}

// The sign comes from the exact gap, so a tiny one keeps its sign when it's rounded to 0.0.
pub fn gap(tally: Tally) -> Text {
  sign = if tally.gap() > 0 { "+" } else if tally.gap() < 0 { "−" } else { "" }
  "{sign}{tally.points().abs().to_fixed(1)}"
}

// The shares and the gap are each rounded, so as they're shown they can be a tenth out.
pub fn equals_sign(tally: Tally) -> Str {
  shown = as_shown(tally.affected.percent()) - as_shown(tally.unaffected.percent())
  if shown.is_near(as_shown(tally.points()), 0.01) { "=" } else { "≈" }
}

fn as_shown(number: F64) -> F64 {
  number.to_fixed(1).to_float() else panic("it was just written")
}

pub fn whole_gap(tally: Tally) -> Text {
  points = tally.points().round().to_int_clamped(-100, 100)
  if points < 0 { "−{-points}" } else { "{points}" }
}

pub fn whereabouts(merchant: Merchant) -> Text {
  if merchant.trade is some(trade) { "{trade} · {merchant.region}" } else { merchant.region }
}

pub fn scope(suspect: Suspect, calendar: Calendar) -> Text {
  weeks = calendar.label(suspect.window)
  terminal = suspect.terminal else return weeks
  "{weeks} · {terminal.label} only"
}

pub fn name(suspect: Suspect, setting: Setting) -> Text {
  "{setting.merchants[suspect.shop].label}, {scope(suspect, setting.calendar)}"
}

pub fn dollars(cents: Int) -> Text { "${(cents / 100).with_commas()}.{(cents % 100).zero_pad(2)}" }
