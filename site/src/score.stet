// The count of moves, the ways to begin again, and the card that ends a game.
import icons { Icon }
import widgets/dialog
import ./hand
import ./route { Well }
import ./session
import ./trail { StarRow }

pub view ScoreBar() {
  <div class="score">
    <p class="tally">
      <b>"{session.game.moves}"</b>if session.game.moves == 1 { " move" } else { " moves" }
    </p>
    <p class="par" data-tip="The moves that the guide needs, knowing no more than you">
      "par {session.par}"
    </p>
    <button
      class="small"
      data-tip="Ask the guide, for the price of one move"
      disabled={session.game.is_won()}
      on.click={hand.play(:ask)}
    >
      "Hint"
    </button>
    <button
      class="small"
      disabled={not session.has_begun}
      on.click={await begin_again(session.seed)}
    >
      "Start over"
    </button>
    <button class="small" on.click={await begin_again(new_seed())}>"New jars"</button>
  </div>
}

fn new_seed() -> Int {
  session.well.seed_for_new_jars(session.seed, Random.below(1_000_000))
}

fn begin_again(seed: Int) {
  // The answer is about this game, whatever another tab does while the question is open.
  shown = session.stop
  if session.has_begun and not session.game.is_won() {
    detail = "Your pours at this well will be forgotten. You keep any stars."
    if not await dialog.confirm("Wipe the ledger?", detail: detail, accept: "Wipe it") { return }
  }

  session.wipe(shown, seed)
}

pub view Farewell() {
  <section class="farewell" aria-label="Result">
    <div class="award"><StarRow stars={session.stars}/></div>
    <div class="verdict">
      <h2>"The caravan is watered"</h2>
      <p>{verdict(session.game.moves, session.par)}</p>
    </div>
    if session.well.next() is some(next) {
      <button class="primary" on.click={session.travel_to(next)}>
        "On to {next.title}"<Icon name={icons.arrow_right}/>
      </button>
    } else {
      <p class="total">
        "The route ends here, with {Well.all.sum(well => Int(session.best_stars(well)))} of {Well.all.size * 3} stars."
      </p>
    }
  </section>
}

fn verdict(moves: Int, par: Int) -> Text {
  if moves < par {
    return "You took {moves} moves, and beat the guide by {par - moves}."
  }

  if moves == par { return "You took {moves} moves, just as the guide would." }
  "You took {moves} moves. Match the guide's {par} for three stars."
}
