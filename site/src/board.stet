// A row of sizes for each unknown jar, in which those that are ruled out get struck. By night
// it's also where the player keeps notes in pencil, and names a size.
import ./game { Game }
import ./hand
import ./ledger { Guess }
import ./names { glaze, jar_name }
import ./narration { struck_text }
import ./session

pub view SizeBoard(game: Game) {
  var chosen: Guess? = none

  task forget_choice {
    restart on session.attempt

    @chosen = none
  }

  // A size that's left to the player goes from plain to penciled out to chosen, and back.
  fn touch(guess: Guess) {
    if @chosen == guess {
      @chosen = none
    } else if is_left_to_player(game, guess) {
      @chosen = if session.penciled.has(guess) { guess } else { none }
      session.toggle_pencil(guess)
    } else {
      @chosen = guess
    }
  }

  fn chalk(guess: Guess) {
    hand.play(:chalk(guess))
    @chosen = none
  }

  for jar in 1..game.jar_count() {
    <div class="sizes {glaze(jar).name}" role="group" aria-label="Sizes for {jar_name(jar)}">
      <span class="letter" aria-hidden="true">{glaze(jar).letter}</span>
      <div class="choices">
        for size in game.ledger.terms.choices(jar) {
          guess = Guess { jar, size }
          <SizeButton
            game={game}
            guess={guess}
            is_chosen={@chosen == guess}
            on.touch={touch(guess)}
          />
        }
      </div>
    </div>
  }
  <div class="note" tabindex="-1">
    <p aria-live="polite">
      if @chosen is some(guess) { {note_on(game, guess)} } else { {prompt(game)} }
    </p>
    if @chosen is some(guess) and is_left_to_player(game, guess) {
      <button class="primary small" on.click={chalk(guess)}>
        "Chalk {guess.size} on {jar_name(guess.jar)}"
      </button>
    }
  </div>
}

view SizeButton(game: Game, guess: Guess, is_chosen: Bool, on.touch) {
  live is_struck = game.is_struck(guess)
  live is_penciled = is_left_to_player(game, guess) and session.penciled.has(guess)
  live mark = if @is_struck { ", ruled out" } else if @is_penciled { ", penciled out" } else { "" }

  <button
    class="plain size"
    class.struck={@is_struck}
    class.penciled={@is_penciled}
    class.chalked={game.chalked_size(guess.jar) == guess.size}
    aria-label="{jar_name(guess.jar)} {guess.size}{@mark}"
    aria-pressed={is_chosen}
    on.click={on.touch()}
  >
    "{guess.size}"
  </button>
}

fn is_left_to_player(game: Game, guess: Guess) -> Bool {
  game.light == :night and game.chalked_size(guess.jar) is none and not game.is_struck(guess)
}

fn prompt(game: Game) -> Text {
  if game.light == :night and game.known_jars() is none {
    return "Press a size once to pencil it out, or twice if you think that the clues prove it."
  }

  "Choose a size to see where it stands."
}

fn note_on(game: Game, guess: Guess) -> Text {
  if is_left_to_player(game, guess) { return "It costs a move if the pours don't prove it." }
  if game.is_struck(guess) { return struck_text(game, guess) }
  if game.chalked_size(guess.jar) is none {
    return "{jar_name(guess.jar)} could still take {guess.size}."
  }

  "{jar_name(guess.jar)} takes exactly {guess.size} liters."
}
