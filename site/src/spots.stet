// Clear buttons that lie over the picture, one for each thing that can be touched. A camel is wider
// than its button, and reaches under the next one's, so a pointer goes by what's drawn there.
import browser
import math { pi }
import page
import ./game { Camel }
import ./hand
import ./layout { Layout, Point, Spot, height, width }
import ./names { camel_name, jar_name }
import ./narration { liters_text }
import ./session

// How far beside a camel a pointer may be, in the picture's units, and still be taken to be on it.
const near_misses = [0.0, 4.0, 8.0]

const left_mouse_button = 0

pub view SpotButtons(places: Layout) {
  for at, spot in places.spots() key at {
    area = places.area(spot)
    <button
      class="plain spot"
      class.movable={spot is :jar(_)}
      class.target={hand.target == spot}
      class.in-drag={hand.is_dragging}
      style.left="{area.left / width * 100.0}%"
      style.top="{area.top / height * 100.0}%"
      style.width="{(area.right - area.left) / width * 100.0}%"
      style.height="{(area.bottom - area.top) / height * 100.0}%"
      aria-label={label(spot)}
      aria-pressed={if spot is :jar(jar) { some(hand.held == jar) } else { none }}
      disabled={session.game.is_won()}
      on.click={click(event, spot)}
      on.pointerdown={press(event, spot)}
      on.pointermove={move(event)}
      on.pointerup={hand.release(event.id)}
      on.pointercancel={hand.cancel(event.id)}
    >
      if verb(spot) is some(word) {
        <span class="verb" data-camel={if spot is :camel(camel) { some("{camel}") } else { none }}>
          {word}
        </span>
      }
    </button>
  }
}

// `area_owner` is the spot whose button got the event. It's none if the picture got it, since the
// last camel's hindquarters are under no button.
pub fn click(event: PointerEvent, area_owner: Spot?) {
  is_from_keyboard = event.click_count == 0
  spot = if is_from_keyboard { area_owner } else { aimed_at(event, area_owner) }
  if spot is some(touched) { hand.click(touched, is_from_keyboard) }
}

pub fn press(event: PointerEvent, area_owner: Spot?) {
  if event.button == left_mouse_button { hand.press(area_owner, event.id, point_of(event)) }
}

// A pressed button gets every move until it's released, so the area is found from the point.
pub fn move(event: PointerEvent) {
  point = point_of(event)
  over = aimed_at(event, session.places.spot_at(point))
  hand.move(event.id, point, over, units_per_pixel())
}

// The nearest camel that's drawn at the pointer or just beside it, or else the spot whose area the
// pointer is in.
fn aimed_at(event: PointerEvent, area_owner: Spot?) -> Spot? {
  if area_owner is some(:jar(_) | :well | :palm) { return area_owner }
  scale = units_per_pixel()
  for miss in near_misses {
    for eighth in 0..8 {
      (angle, pixels) = (F64(eighth) * pi / 4.0, miss / scale)
      (x, y) = (event.client_x + pixels * angle.cos(), event.client_y + pixels * angle.sin())
      if camel_drawn_at(x, y) is some(camel) { return :camel(camel) }
    }
  }

  area_owner
}

// The browser is asked, since a camel nods and sits down. "Serve" counts as part of its camel.
fn camel_drawn_at(x: F64, y: F64) -> Camel? {
  for element in document.elements_from_point(x, y) {
    owner = element.closest("[data-camel]") else continue
    return Camel.of(try (try owner.get_attribute("data-camel")).to_int())
  }

  none
}

fn scene_rect() -> page.Rect {
  page.rect("#scene") else panic("the buttons are inside the scene")
}

fn units_per_pixel() -> F64 { width / scene_rect().width }

fn point_of(event: PointerEvent) -> Point {
  (scene, scale) = (scene_rect(), units_per_pixel())
  Point { x: (event.client_x - scene.x) * scale, y: (event.client_y - scene.y) * scale }
}

fn label(spot: Spot) -> Text {
  match spot {
    :jar(jar) => "{jar_name(jar)} jar"
    :well => "The well"
    :palm => "The palm"
    :camel(camel) if session.game.is_thirsty(camel) =>
      "{camel_name(camel)}, who wants {liters_text(session.game.rations()[camel])}"
    :camel(camel) => "{camel_name(camel)}, who has drunk"
  }
}

// What the jar in hand could do here, if anything.
fn verb(spot: Spot) -> Text? {
  jar = try hand.held
  has_water = not session.game.is_empty(jar)
  match spot {
    :well if not session.game.is_full(jar) => "Fill"
    :palm if has_water => "Empty"
    :jar(other) if has_water and other != jar and not session.game.is_full(other) => "Pour in"
    :camel(camel)
      if has_water and session.game.is_thirsty(camel) and session.game.known_jars() is not none =>
        "Serve"
    else => none
  }
}
