// The picture of the game.
import ./camels { Dromedary }
import ./game { Game }
import ./layout { Layout }
import ./pottery { Pot }
import ./scenery
import ./spots { SpotButtons }

pub view Scene(game: Game) {
  live places = Layout { jar_count: game.jar_count(), camel_count: game.rations().size }

  <div class="scene">
    <svg viewBox="0 0 {layout.width} {layout.height}" aria-hidden="true">
      <scenery.Desert light={game.light}/>
      <scenery.Palm/>
      <scenery.WellHead/>
      for camel, ration in game.rations() key camel {
        <g transform="translate({@places.camel_x(camel)} {layout.yard_y})">
          <Dromedary camel={camel} ration={ration} is_thirsty={game.is_thirsty(camel)}/>
        </g>
      }
      <scenery.Rug/>
      for jar in 0..game.jar_count() {
        mouth = @places.jar_mouth(jar)
        <g transform="translate({mouth.x} {mouth.y})">
          <Pot jar={jar} size={game.chalked_size(jar)} is_full={game.is_full(jar)}/>
        </g>
      }
    </svg>
    <SpotButtons places={@places}/>
  </div>
}
