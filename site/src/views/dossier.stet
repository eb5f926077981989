// All that's known about the suspect that's open.
import ../desk
import ../ranking { Lead }
import ../tally { Score, Share }
import ../words
import ./evidence { Evidence }
import ./lead_table { StrengthBadge }
import ./week_chart { WeekChart }

pub view Dossier(lead: Lead, score: Score) {
  (suspect, tally) = (score.suspect, score.tally)

  <section class="panel dossier" aria-label="Dossier">
    <header id="dossier-top">
      <hgroup>
        <h2>{desk.label(suspect.shop)}</h2>
        <p class="scope">
          "{words.whereabouts(desk.merchants[suspect.shop])} · {words.scope(suspect, desk.calendar)}"
        </p>
      </hgroup>
      <button
        id="accept"
        class.primary={desk.strength(tally) != :chance}
        disabled={tally.gap() <= 0}
        on.click={desk.accept(score)}
      >
        "Accept and set aside {tally.affected.visitors.with_noun("card", "cards")}"
      </button>
    </header>
    <div class="sum">
      <Term share={tally.affected} group="affected"/>
      <span class="sign">"−"</span>
      <Term share={tally.unaffected} group="unaffected"/>
      <span class="sign">{words.equals_sign(tally)}</span>
      <p><strong>{words.gap(tally)}</strong> <small>"point gap"</small></p>
    </div>
    if not desk.accepted.is_empty() {
      <p class="totals">"These totals leave out your findings’ cards, both misused and at risk."</p>
    }
    <p class="advice">
      if tally.gap() > 0 {
        <StrengthBadge tally={tally}/> " {desk.strength(tally).meaning}"
      } else {
        "The purchases that count give no reason to suspect this merchant in these weeks."
      }
    </p>
    <WeekChart lead={lead} chosen={suspect.window}/>
    <Evidence suspect={suspect}/>
  </section>
}

view Term(share: Share, group: Literal) {
  <p class="{group}">
    <strong>{words.percent(share)}</strong>
    <small>"{words.fraction(share)} {group}"</small>
  </p>
}
