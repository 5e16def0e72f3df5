// A row of sizes for each unknown jar, in which those that are ruled out get struck.
import ./game { Game }
import ./ledger { Guess }
import ./names { glaze, jar_name }
import ./narration { struck_text }

pub view SizeBoard(game: Game) {
  var chosen: Guess? = none

  for jar in 1..game.jar_count() {
    <div class="sizes {glaze(jar).name}" role="group" aria-label="Sizes for {jar_name(jar)}">
      <span class="letter" aria-hidden="true">{glaze(jar).letter}</span>
      for size in game.ledger.terms.choices(jar) {
        guess = Guess { jar, size }
        <button
          class="plain size"
          class.struck={game.is_struck(guess)}
          class.chalked={game.chalked_size(jar) == size}
          aria-label="{jar_name(jar)} {size}{if game.is_struck(guess) { ", ruled out" } else { "" }}"
          aria-pressed={@chosen == guess}
          on.click={@chosen = if @chosen == guess { none } else { guess }}
        >
          "{size}"
        </button>
      }
    </div>
  }
  <div class="note">
    <p aria-live="polite">{note(game, @chosen)}</p>
  </div>
}

fn note(game: Game, chosen: Guess?) -> Text {
  guess = chosen else return "Choose a size to see where it stands."
  if game.is_struck(guess) { return struck_text(game, guess) }
  if game.chalked_size(guess.jar) is not none {
    return "{jar_name(guess.jar)} takes exactly {guess.size} liters."
  }

  "{jar_name(guess.jar)} could still take {guess.size}."
}
