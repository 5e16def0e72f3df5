// Clear buttons that lie over the picture, one for each thing that can be touched.
import page
import ./hand
import ./layout { Layout, Point, Spot, height, width }
import ./names { camel_name, jar_name }
import ./narration { liters_text }
import ./session

pub view SpotButtons(places: Layout) {
  for at, spot in places.spots() key at {
    area = places.area(spot)
    <button
      class="plain spot"
      class.movable={spot is :jar(_)}
      class.hovered={hand.hovered == spot}
      style.left="{area.left / width * 100.0}%"
      style.top="{area.top / height * 100.0}%"
      style.width="{(area.right - area.left) / width * 100.0}%"
      style.height="{(area.bottom - area.top) / height * 100.0}%"
      aria-label={label(spot)}
      aria-pressed={if spot is :jar(jar) { some(hand.held == jar) } else { none }}
      disabled={session.game.is_won()}
      on.click={hand.click(spot, event.click_count == 0)}
      on.pointerdown={if event.button == 0 { hand.press(spot, event.id, point_of(event)) }}
      on.pointermove={hand.move(event.id, point_of(event), units_per_pixel())}
      on.pointerup={hand.release(event.id)}
      on.pointercancel={hand.cancel(event.id)}
    >
      if verb(spot) is some(word) { <span class="verb">{word}</span> }
    </button>
  }
}

fn scene_rect() -> page.Rect {
  page.rect("#scene") else panic("the buttons are inside the scene")
}

fn units_per_pixel() -> F64 { width / scene_rect().width }

fn point_of(event: PointerEvent) -> Point {
  (scene, scale) = (scene_rect(), units_per_pixel())
  Point { x: (event.client_x - scene.x) * scale, y: (event.client_y - scene.y) * scale }
}

fn label(spot: Spot) -> Text {
  match spot {
    :jar(jar) => "{jar_name(jar)} jar"
    :well => "The well"
    :palm => "The palm"
    :camel(camel) if session.game.is_thirsty(camel) =>
      "{camel_name(camel)}, who wants {liters_text(session.game.rations()[camel])}"
    :camel(camel) => "{camel_name(camel)}, who has drunk"
  }
}

// What the jar in hand could do here, if anything.
fn verb(spot: Spot) -> Text? {
  jar = try hand.held
  has_water = not session.game.is_empty(jar)
  match spot {
    :well if not session.game.is_full(jar) => "Fill"
    :palm if has_water => "Empty"
    :jar(other) if has_water and other != jar and not session.game.is_full(other) => "Pour in"
    :camel(camel)
      if has_water and session.game.is_thirsty(camel) and session.game.known_jars() is not none =>
        "Serve"
    else => none
  }
}
