// A page for finding the shop where many cards' details leaked.
import widgets/toasts
import widgets/tooltips
import ./views/briefing { Briefing }
import ./desk
import ./views/dossier { Dossier }
import ./views/filters { Filters }
import ./views/lead_table { LeadTable }
import ./views/masthead { Masthead }
import ./views/opener { AskForFile, OpeningNotice }
import ./views/popularity { Popularity }
import ./views/statement { StatementDialog }

view Page() {
  <Masthead/>
  <main>
    <OpeningNotice/>
    if desk.opened is none { <AskForFile/> } else { <Workspace/> }
  </main>
  if desk.opened is not none { <StatementDialog/> }
  <toasts.ToastList/>
  <tooltips.Tooltips/>
}

view Workspace() {
  <Briefing/>
  <Filters/>
  <div class="workspace">
    <LeadTable/>
    if desk.open_lead is some(lead) and desk.open_score is some(score) {
      <Dossier lead={lead} score={score}/>
      <Popularity open={score.suspect}/>
    }
  </div>
}
