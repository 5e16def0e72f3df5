// The slate, which has the clues that are needed, and on which sizes can be supposed.
import ./clue { Verdict }
import ./game { Game }
import ./hand
import ./jars { Jar }
import ./names { glaze, jar_name }
import ./notation { clue_text, verdict_text }
import ./reckoning { Row, sizes_to_strike, slate_rows }
import ./session

pub view Slate(game: Game) {
  live rows = slate_rows(game)
  live failed = sizes_to_strike(game, @rows, session.supposed)

  // The press disables the button, so a keyboard needs somewhere else to be. A pointer isn't sent
  // to a select, which would take the shortcuts' keys, and might open a phone's picker.
  fn strike_out(is_from_keyboard: Bool) {
    jar = @failed.first()?.jar else return
    hand.play(:strike(@failed))
    if not is_from_keyboard { return }

    // If the press was dropped, the other tab may have chalked that jar.
    Window.focus(if session.game.chalked_size(jar) is none { "suppose-{jar}" } else { "slate" })
  }

  <section id="slate" class="slate dark" aria-label="Slate" tabindex="-1">
    <header>
      <h2>"Slate"</h2>
      <button class="small" on.click={session.rub_out()}>"Rub out"</button>
      if game.light == :night {
        <button
          class="small"
          disabled={@failed.is_empty()}
          on.click={strike_out(event.click_count == 0)}
        >
          "Strike out"
        </button>
      }
    </header>
    <div class="suppositions">
      <span class="lead" aria-hidden="true">"Suppose"</span>
      for jar in 1..game.jar_count() {
        if game.chalked_size(jar) is none { <Supposition game={game} jar={jar}/> }
      }
    </div>
    if @rows.is_empty() {
      <p class="bare">"Nothing to reckon with yet."</p>
    } else {
      <ol aria-label="Clues, with the oldest first">
        for row in @rows {
          <ClueRow row={row} verdict={row.clue.verdict(game.ledger.terms, session.supposed)}/>
        }
      </ol>
    }
  </section>
}

// The shortcuts leave a select its keys, so a digit that's typed here serves no camel.
view Supposition(game: Game, jar: Jar) {
  <label class={glaze(jar).name}>
    <span aria-hidden="true">{glaze(jar).letter}</span>
    <select
      id="suppose-{jar}"
      aria-label="Suppose a size for {jar_name(jar)}"
      value={session.supposed[jar]}
      on.change={session.suppose(jar, value)}
    >
      <option value="" aria-label="Nothing supposed">"?"</option>
      for size in game.ledger.terms.choices(jar) { <option value="{size}">"{size}"</option> }
    </select>
  </label>
}

view ClueRow(row: Row, verdict: Verdict?) {
  <li>
    <span class="pour"><span class="sr-only">"Pour "</span>"{row.pour}: "</span>
    <span class="clue">{clue_text(row.clue)}</span>
    if verdict is some(found) {
      <span class="sr-only">
        if found is :leaving(_) { " leaves " } else { " " }
      </span>
      <span class="beside" class.is-true={found == :holding} class.is-false={found == :failing}>
        {verdict_text(found)}
      </span>
    }
  </li>
}
