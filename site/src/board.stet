// A row of sizes for each unknown jar, in which those that are ruled out get struck. By night
// it's also where the player names a size.
import ./game { Game }
import ./hand
import ./ledger { Guess }
import ./names { glaze, jar_name }
import ./narration { struck_text }

pub view SizeBoard(game: Game) {
  var chosen: Guess? = none

  for jar in 1..game.jar_count() {
    <div class="sizes {glaze(jar).name}" role="group" aria-label="Sizes for {jar_name(jar)}">
      <span class="letter" aria-hidden="true">{glaze(jar).letter}</span>
      for size in game.ledger.terms.choices(jar) {
        guess = Guess { jar, size }
        <button
          class="plain size"
          class.struck={game.is_struck(guess)}
          class.chalked={game.chalked_size(jar) == size}
          aria-label="{jar_name(jar)} {size}{if game.is_struck(guess) { ", ruled out" } else { "" }}"
          aria-pressed={@chosen == guess}
          on.click={@chosen = if @chosen == guess { none } else { guess }}
        >
          "{size}"
        </button>
      }
    </div>
  }
  <div class="note" tabindex="-1">
    <p aria-live="polite">{note(game, @chosen)}</p>
    if @chosen is some(guess) and can_chalk(game, guess) {
      <button
        class="primary small"
        on.click={
          hand.play(:chalk(guess))
          @chosen = none
        }
      >
        "Chalk {guess.size} on {jar_name(guess.jar)}"
      </button>
    }
  </div>
}

fn can_chalk(game: Game, guess: Guess) -> Bool {
  game.light == :night and game.chalked_size(guess.jar) is none and not game.is_struck(guess)
}

fn note(game: Game, chosen: Guess?) -> Text {
  if chosen is none and game.light == :night and game.known_jars() is none {
    return "When the clues leave a jar just one size, choose it here."
  }

  guess = chosen else return "Choose a size to see where it stands."
  if can_chalk(game, guess) { return "It costs a move if the pours don't prove it." }
  if game.is_struck(guess) { return struck_text(game, guess) }
  if game.chalked_size(guess.jar) is not none {
    return "{jar_name(guess.jar)} takes exactly {guess.size} liters."
  }

  "{jar_name(guess.jar)} could still take {guess.size}."
}
