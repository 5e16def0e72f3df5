// Clear buttons that lie over the picture, one for each thing that can be touched.
import ./layout { Layout, Spot, height, width }
import ./names { camel_name, jar_name }
import ./narration { liters_text }
import ./session

pub view SpotButtons(places: Layout) {
  for at, spot in places.spots() key at {
    area = places.area(spot)
    <button
      class="plain spot"
      style.left="{area.left / width * 100.0}%"
      style.top="{area.top / height * 100.0}%"
      style.width="{(area.right - area.left) / width * 100.0}%"
      style.height="{(area.bottom - area.top) / height * 100.0}%"
      aria-label={label(spot)}
      aria-pressed={if spot is :jar(jar) { some(session.held == jar) } else { none }}
      disabled={session.held is none and spot is not :jar(_)}
      on.click={session.touch(spot)}
    >
      if verb(spot) is some(word) { <span class="verb">{word}</span> }
    </button>
  }
}

fn label(spot: Spot) -> Text {
  match spot {
    :jar(jar) => "{jar_name(jar)} jar"
    :well => "The well"
    :palm => "The palm"
    :camel(camel) if session.game.is_thirsty(camel) =>
      "{camel_name(camel)}, who wants {liters_text(session.game.rations()[camel])}"
    :camel(camel) => "{camel_name(camel)}, who has drunk"
  }
}

// What the jar in hand could do here, if anything.
fn verb(spot: Spot) -> Text? {
  jar = try session.held
  has_water = not session.game.is_empty(jar)
  match spot {
    :well if not session.game.is_full(jar) => "Fill"
    :palm if has_water => "Empty"
    :jar(other) if has_water and other != jar and not session.game.is_full(other) => "Pour in"
    :camel(camel)
      if has_water and session.game.is_thirsty(camel) and session.game.known_jars() is not none =>
        "Serve"
    else => none
  }
}
