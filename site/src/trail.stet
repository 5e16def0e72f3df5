// The row of wells, with the stars that have been earned at each.
import icons { Icon }
import widgets/tabs
import ./journey { Stars }
import ./route { Well }
import ./session

pub view Trail() {
  <nav class="trail" aria-label="Route">
    <tabs.Tabs
      id="wells"
      aria-label="Wells"
      items={Well.all}
      selected={session.well}
      on.select={session.travel_to(value)}
    >
      view label(well) {
        <span class="stop">
          <span class="place">{well.title}</span>
          <span class="marks">
            <Icon name={if well.light == :day { icons.sun } else { icons.moon }}/>
            <StarRow stars={session.best_stars(well)}/>
          </span>
        </span>
      }
    </tabs.Tabs>
  </nav>
}

pub view StarRow(stars: Stars) {
  <span class="stars" role="img" aria-label="{stars} of 3 stars">
    <span class="earned">{"★".repeat(stars)}</span>{"☆".repeat(3 - stars)}
  </span>
}
