// The picture of the game.
import ./camels { Dromedary }
import ./game { Game }
import ./hand
import ./jars { Jar }
import ./layout { Point }
import ./message
import ./pottery { Outlines, Pot }
import ./scenery
import ./session
import ./spots { SpotButtons }
import ./trip { Trip, trip_for }

pub view Scene(game: Game) {
  live trip = if message.news is some(news) { trip_for(news.report, session.places) } else { none }

  // A jar that's on the move is drawn last, so that it passes in front of the others.
  live jars = List.filled_by(game.jar_count(), jar => jar).sorted_by(jar => @trip?.jar == jar)

  <div id="scene" class="scene" on.pointerleave={hand.aim(event.id, none)}>
    <svg
      viewBox="0 0 {layout.width} {layout.height}"
      role="presentation"
      aria-hidden="true"
      class.on-camel={hand.target is not none and not game.is_won()}
      on.click={spots.click(event, none)}
      on.pointerdown={spots.press(event, none)}
      on.pointermove={spots.move(event)}
    >
      <Outlines/>
      <scenery.Desert light={game.light}/>
      <scenery.Palm/>
      <scenery.WellHead
        key={game.moves}
        is_drawing={message.news?.report is some(:moved(:filled(_)))}
      />
      for camel, ration in game.rations() key camel {
        <g transform="translate({session.places.camel_x(camel)} {layout.yard_y})">
          <Dromedary camel={camel} ration={ration} is_thirsty={game.is_thirsty(camel)}/>
        </g>
      }
      <scenery.Rug/>
      // A new key for each move starts its animations afresh.
      <g key={game.moves}>
        for jar in @jars {
          <PlacedJar
            game={game}
            jar={jar}
            home={session.places.jar_mouth(jar)}
            trip={if @trip?.jar == jar { @trip } else { none }}
          />
        }
        if @trip is some(trip) { <Splash trip={trip}/> }
      </g>
      <DraggedJar game={game}/>
    </svg>
    <SpotButtons places={session.places}/>
  </div>
}

view PlacedJar(game: Game, jar: Jar, home: Point, trip: Trip?) {
  live stop = trip?.stop else home

  <g transform="translate({home.x} {home.y})">
    <g
      class="jar"
      class.held={hand.held == jar}
      class.away={hand.held == jar and hand.is_dragging}
      class.traveling={trip is not none}
      style.--start="{hand.drop_offset.x}px {hand.drop_offset.y}px"
      style.--stop="{@stop.x - home.x}px {@stop.y - home.y}px"
      style.--tilt="{trip?.tilt else 0.0}deg"
      style.--scale="{trip?.scale else 1.0}"
    >
      <Pot jar={jar} size={game.chalked_size(jar)} is_full={game.is_full(jar)}/>
    </g>
  </g>
}

view DraggedJar(game: Game) {
  jar = hand.held else return
  offset = hand.drag_offset else return
  home = session.places.jar_mouth(jar)

  <g class="dragged" transform="translate({home.x + offset.x} {home.y + offset.y})">
    <Pot jar={jar} size={game.chalked_size(jar)} is_full={game.is_full(jar)}/>
  </g>
}

view Splash(trip: Trip) {
  if trip.stream is some(stream) {
    (from, to) = (stream.from, stream.to)
    arc = "M{from.x} {from.y} Q{to.x} {from.y + 4.0} {to.x} {to.y}"
    <path class="stream" d={arc} pathLength="1"/>
    <path class="stream glint" d={arc} pathLength="1"/>
    for drop in -2..=2 {
      <circle
        class="spray"
        cx={to.x}
        cy={to.y}
        r="3.5"
        style.--flight="{drop * 17}px {drop * drop * 5 - 30}px"
      />
    }
  }
  if trip.cry is some(cry) {
    <text class="cry" x={cry.at.x} y={cry.at.y}>{cry.words}</text>
  }
}
