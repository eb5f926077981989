import widgets/dialog

pub view Help(on.close) {
  <dialog.Dialog class="help" aria-label="How it works" on.close={on.close()}>
    // Otherwise Close would take the focus, and the help would open at its end.
    <h2 tabindex="-1" autofocus>"How it works"</h2>
    <p>
      "Take a merchant and a run of one to four weeks. Find the share of affected cards that were "
      "used there, and subtract the share of unaffected cards. That’s the " <strong>"gap"</strong>
      ", and the list puts the widest first."
    </p>
    <ul>
      <li>
        <strong>"A card counts once, "</strong> "however often it shopped there in those weeks."
      </li>
      <li>
        <strong>"Evidence stops at a card’s first fraud. "</strong>
        "Otherwise the shops where the thieves spent would look like sources."
      </li>
      <li>
        <strong>"Size earns nothing. "</strong>
        "A superstore that 80% of each group visits has a gap of zero."
      </li>
    </ul>
    <h3>"Working a case"</h3>
    <p>
      "Shops next door to a leak share its customers, so they look guilty too. Accept the best "
      "suspect, and the affected cards that it explains are set aside. Its neighbors then fall, and "
      "any second source rises. Reopen a finding to bring its cards back."
    </p>
    <p>
      "A finding names a merchant and its weeks. Unaffected cards that were used there in the same "
      "weeks are " <strong>"at risk"</strong> ", since their details may have leaked too. They’re "
      "set aside as well, so the unaffected total falls. Otherwise a shop with other customers "
      "would look guilty. In the list, an arrow shows how far the latest finding moved a merchant, "
      "and “new” means that it wasn’t listed before."
    </p>
    <p>
      "A row’s label is for the weeks that it shows. If another of that merchant’s windows has a "
      "better label, the row names it too, and a click opens it."
    </p>
    <p>
      "Some merchant always comes first, even if nothing leaked. Stop only when every window of "
      "every listed merchant is Chance. The list then says that nothing stands out from luck. "
      "Before you stop, clear the filters, and then try each terminal type, since a busy shop can "
      "hide a leak in just one. A strong gap is a reason to investigate, and isn’t proof."
    </p>
    <h3>"Opening your own purchases"</h3>
    <p>
      "“Open purchases” makes a case of a CSV file in UTF-8, with a heading row and a purchase on "
      "each row. For a sample, press “Download purchases” in a practice case. The file needs these "
      "columns, in any order, and others are ignored."
    </p>
    <ul>
      <li>
        <strong>"Card, Merchant and Region: "</strong>
        "any text but empty. A merchant has one region."
      </li>
      <li>
        <strong>"Time: "</strong>
        "a date like 2025-03-04, or a date and time like 2025-03-04 10:00, with no time zone. "
        "Seconds may follow, and are dropped. A file may mix the two forms."
      </li>
      <li><strong>"Terminal: "</strong> "Counter, Kiosk, Fuel pump, ATM or Web."</li>
      <li>
        <strong>"Amount: "</strong>
        "dollars, like 45 or 45.00. Leave refunds out, since they aren’t purchases."
      </li>
      <li><strong>"Fraud: "</strong> "Yes or No."</li>
    </ul>
    <p>
      "Choose unaffected cards that are used about as much as the misused ones, or busy shops will "
      "look guilty. Cards that are seldom used lower every shop’s unaffected share, which can make "
      "a big shop Strong with no leak. The page can’t tell that from your file."
    </p>
    <p>
      "A purchase on the day of its card’s first fraud doesn’t count if either has only a date, since "
      "it may have come after the fraud."
    </p>
    <p>
      "The case covers the 13 weeks that end with the latest row’s week. Earlier rows are left out, "
      "and so is any card that was first misused before those weeks. A file can be up to 500 MB, "
      "and have up to 200,000 rows, and 500 merchants in 30 regions. If any row is bad, the file "
      "isn’t opened."
    </p>
    <p>
      "Your purchases are never saved or sent anywhere. Your findings are saved in this browser, and "
      "come back when you open a file with exactly the same contents."
    </p>
    <footer><button class="primary" on.click={on.close()}>"Close"</button></footer>
  </dialog.Dialog>
}
