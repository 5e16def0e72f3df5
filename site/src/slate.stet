// The slate, which has the clues that are needed.
import ./game { Game }
import ./notation { clue_text }
import ./reckoning { Row, chalked_sizes, slate_rows }

pub view Slate(game: Game) {
  live rows = slate_rows(game.ledger, chalked_sizes(game))

  <section class="slate dark" aria-label="Slate">
    <header>
      <h2>"Slate"</h2>
    </header>
    if @rows.is_empty() {
      <p class="bare">"Nothing to reckon with yet."</p>
    } else {
      <ol aria-label="Clues, with the oldest first">
        for row in @rows { <ClueRow row={row}/> }
      </ol>
    }
  </section>
}

view ClueRow(row: Row) {
  <li>
    <span class="pour"><span class="sr-only">"Pour "</span>"{row.pour}: "</span>
    <span class="clue">{clue_text(row.clue)}</span>
  </li>
}
