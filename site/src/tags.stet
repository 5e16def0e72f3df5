// The tag under each jar, which says what's in it.
import ./game { Game }
import ./hand
import ./jars { Jar }
import ./names { glaze, jar_name }
import ./narration { holding_text }

pub view JarTags(game: Game) {
  <div class="tags">
    for jar in 0..game.jar_count() { <JarTag game={game} jar={jar}/> }
  </div>
}

view JarTag(game: Game, jar: Jar) {
  live level = if game.is_empty(jar) {
    "is empty"
  } else if game.is_full(jar) {
    "is full"
  } else {
    "has"
  }

  <div class="tag {glaze(jar).name}">
    <p class="level"><b>{jar_name(jar)}</b>" {@level}"</p>
    <p class="holding">{holding_text(game, jar)}</p>
    <div class="gauge">
      if game.known_jars() is some(jars) {
        for liter in 0..jars.sizes[jar] { <span class.wet={liter < jars.water[jar]}></span> }
      }
    </div>
    <div class="chores">
      <button
        class="small"
        aria-label="Fill {jar_name(jar)}"
        on.click={hand.play(:move(:fill(jar)))}
      >
        "Fill"
      </button>
      <button
        class="small"
        aria-label="Empty {jar_name(jar)}"
        on.click={hand.play(:move(:empty(jar)))}
      >
        "Empty"
      </button>
    </div>
  </div>
}
