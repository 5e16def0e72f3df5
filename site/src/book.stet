// The ledger's page: the sizes that are still open, and a line for each pour.
import ./board { SizeBoard }
import ./game { Game }
import ./ledger { Line }
import ./names { glaze, jar_name }
import ./notation { runs_text, statement_text }

pub view LedgerBook(game: Game) {
  <aside class="book" aria-label="Ledger">
    <header>
      <h2>"Ledger"</h2>
      <p class="standing">{standing(game)}</p>
    </header>
    <SizeBoard game={game}/>
    if game.ledger.lines.is_empty() {
      <p class="blank">
        "No pours yet. Each one will be written here, with what it says about the sizes."
      </p>
    } else {
      <ol aria-label="Pours, with the latest first" tabindex="0">
        for at, line in reverse game.ledger.lines key at {
          <Entry game={game} number={at + 1} line={line}/>
        }
      </ol>
    }
  </aside>
}

fn standing(game: Game) -> Text {
  if game.known_jars() is not none { return "Every size is known" }
  if game.light == :night { return "The scribe is asleep" }
  "{game.ledger.possible.size.with_commas()} possibilities left"
}

view Entry(game: Game, number: Int, line: Line) {
  <li class.old={not line.is_news}>
    <span class="count">"{number}"</span>
    <span class="event">
      <b class={glaze(line.from).name}>{jar_name(line.from)}</b>
      " into "
      <b class={glaze(line.to).name}>{jar_name(line.to)}</b>
      match line.statement.outcome {
        :ran_dry => ": ran dry"
        :brimmed => ": brimmed"
        :both => ": both at once"
      }
    </span>
    <span class="statement">
      {statement_text(line.statement, game.ledger.terms.smallest) else "–"}
    </span>
    <span class="lesson">{lesson(game, line)}</span>
  </li>
}

fn lesson(game: Game, line: Line) -> Text {
  if not line.is_news { return "Nothing new" }
  if game.light == :night and game.known_jars() is none { return "A clue" }
  if line.struck.is_empty() { return "Rules out some combinations" }
  var parts = List<Text>()
  for jar in 1..game.jar_count() {
    sizes = line.struck.filter(guess => guess.jar == jar).map(guess => guess.size)
    if not sizes.is_empty() { parts.push("{runs_text(sizes)} for {jar_name(jar)}") }
  }

  "Rules out {parts.join("; ")}"
}
