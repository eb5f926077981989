import widgets/dialog

pub view Help(on.close) {
  <dialog.Dialog class="help" aria-label="How it works" on.close={on.close()}>
    <h2>"How it works"</h2>
    <p>
      "Take a merchant and a run of one to four weeks. Find the share of affected cards that were "
      "used there, and subtract the share of unaffected cards. That’s the " <strong>"gap"</strong>
      ", and the list puts the widest first."
    </p>
    <ul>
      <li>
        <strong>"A card counts once, "</strong> "however often it shopped there in those weeks."
      </li>
      <li>
        <strong>"Evidence stops at a card’s first fraud. "</strong>
        "Otherwise the shops where the thieves spent would look like sources."
      </li>
      <li>
        <strong>"Size earns nothing. "</strong>
        "A superstore that 80% of each group visits has a gap of zero."
      </li>
    </ul>
    <h3>"Working a case"</h3>
    <p>
      "Shops next door to a leak share its customers, so they look guilty too. Accept the best "
      "suspect, and the affected cards that it explains are set aside. Its neighbors then fall, and "
      "any second source rises. Reopen a finding to bring its cards back."
    </p>
    <p>
      "A finding names a merchant and its weeks. Unaffected cards that were used there in the same "
      "weeks are " <strong>"at risk"</strong> ", since their details may have leaked too. In the "
      "list, an arrow shows how far the latest finding moved a merchant, and “new” means that it "
      "wasn’t listed before."
    </p>
    <p>
      "Some merchant always comes first, even if nothing leaked. Stop when those that are left are "
      "marked Chance. A strong gap is a reason to investigate, and isn’t proof."
    </p>
    <footer><button class="primary" on.click={on.close()}>"Close"</button></footer>
  </dialog.Dialog>
}
