// The sentences in which the page says what happened.
import ./game { Act, Game, Light, Report }
import ./guide
import ./jars { Jar, Outcome, max_jars }
import ./ledger { Guess }
import ./names { camel_name, jar_name }
import ./notation { amount_text }

pub fn liters_text(liters: Int) -> Text { liters.with_noun("liter", "liters") }

// What a jar holds, in terms of the sizes that haven't been chalked.
pub fn holding_text(game: Game, jar: Jar) -> Text {
  known = List.filled_by(max_jars, other => game.chalked_size(other))
  amount = amount_text(game.ledger.contents.held[jar], known)
  if amount == "1" { "1 liter" } else { "{amount} liters" }
}

// What to say when the player arrives, or comes back.
pub fn situation(game: Game) -> Text {
  if game.is_won() { return "Every camel here has had its ration." }
  if game.known_jars() is not none {
    return "Every size is known. Measure each camel's ration, and take the jar to it."
  }

  terms = game.ledger.terms
  others = if terms.jar_count == 2 { "Blue" } else { "Each of the others" }
  "Amber takes {liters_text(terms.smallest)}. {others} takes from {terms.least(1)} to {terms.most(1)}."
    + " {instruction(game.light)}"
}

table instruction(light: Light) -> Str {
  :day   => "Drag a jar to the well to fill it, and then to another jar to pour."
  :night => "By night nobody strikes sizes out for you, so read the clues yourself."
}

// `game` is the game just after the act that's reported.
pub fn report_text(game: Game, report: Report) -> Text {
  match report {
    :moved(:filled(jar)) => "You filled {jar_name(jar)} at the well."
    :moved(:emptied(jar)) => "You emptied {jar_name(jar)} under the palm."
    :moved(:poured(from, to, outcome)) => pour_text(jar_name(from), jar_name(to), outcome)
    :pointless(:fill(jar)) => "{jar_name(jar)} is already full."
    :pointless(:empty(jar)) => "{jar_name(jar)} is already empty."
    :pointless(:pour(from, _)) if game.is_empty(from) =>
      "{jar_name(from)} has nothing to pour. Fill it first."
    :pointless(:pour(_, to)) => "{jar_name(to)} is already full."
    :drank(_, camel) => "{camel_name(camel)} drank exactly {liters_text(game.drunk[camel])}."
    :spat(jar, camel) => "{camel_name(camel)} spits. {jar_name(jar)} has {holding_text(game, jar)}, and the ration is {game.rations()[camel]}."
    :nothing_to_offer(jar) => "{jar_name(jar)} has nothing to offer."
    :too_soon => "The camels won't drink until every jar has its size chalked on it."
    :not_thirsty(camel) => "{camel_name(camel)} has had enough."
    :chalked(_) => "Well reckoned!"
    :contradicted(guess) => struck_text(game, guess)
    :unproven(guess) =>
      "{jar_name(guess.jar)} might take {guess.size}, but the pours allow another size too."
    :struck(guesses) =>
      guesses.map(guess => "You struck out {guess.size} for {jar_name(guess.jar)}.").join(" ")
    :asked => "The guide says: “{advice_text(game)}”"
  }
}

fn advice_text(game: Game) -> Text {
  act = guide.advice(game) else panic("nobody can ask after a win")
  match act {
    :move(:fill(jar)) => "Fill {jar_name(jar)}."
    :move(:empty(jar)) => "Empty {jar_name(jar)}."
    :move(:pour(from, to)) => "Pour {jar_name(from)} into {jar_name(to)}."
    :offer(jar, camel) => "Take {jar_name(jar)} to {camel_name(camel)}."
    :chalk(guess) => "The clues leave only {guess.size} for {jar_name(guess.jar)}. Chalk it."
    :strike(_) | :ask => panic("she never advises striking out, or asking her")
  }
}

fn pour_text(from: Str, to: Str, outcome: Outcome) -> Text {
  match outcome {
    :ran_dry => "{from} ran dry, and {to} still has room."
    :brimmed => "{to} reached its brim, with some left in {from}."
    :both => "{from} ran dry just as {to} reached its brim!"
  }
}

pub fn struck_text(game: Game, guess: Guess) -> Text {
  line = game.ledger.line_against(guess) else panic("only a line strikes a size")
  "{jar_name(guess.jar)} can't take {guess.size}. Pour {line} ruled that out."
}

pub fn proved_text(game: Game, proved: [Guess]) -> Text {
  var text =
    proved.map(guess => " {jar_name(guess.jar)} takes exactly {guess.size} liters.").join("")
  if not proved.is_empty() and game.known_jars() is not none { text.add(" Now water the camels.") }
  text
}
