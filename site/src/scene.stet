// The picture of the game.
import ./game { Game }
import ./layout
import ./scenery

pub view Scene(game: Game) {
  <div class="scene">
    <svg viewBox="0 0 {layout.width} {layout.height}" aria-hidden="true">
      <scenery.Desert light={game.light}/>
      <scenery.Palm/>
      <scenery.WellHead/>
      <scenery.Rug/>
    </svg>
  </div>
}
