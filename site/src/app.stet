// A page for finding the shop where many cards' details leaked.
import ./views/briefing { Briefing }
import ./views/filters { Filters }
import ./views/lead_table { LeadTable }
import ./views/masthead { Masthead }

view Page() {
  <Masthead/>
  <main>
    <Briefing/>
    <Filters/>
    <div class="workspace">
      <LeadTable/>
    </div>
  </main>
}
