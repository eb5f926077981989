// A page for finding the shop where many cards' details leaked.
import icons { Icon }
import ./views/filters { Filters }
import ./views/lead_table { LeadTable }

view Page() {
  <header class="masthead">
    <h1><Icon name={icons.scan_search}/>"Common Purchase Point Finder"</h1>
  </header>
  <main>
    <Filters/>
    <div class="workspace">
      <LeadTable/>
    </div>
  </main>
}
