// The jar that the player has picked up, either by a click or by dragging it.
import ./game { Act }
import ./jars { Jar }
import ./layout { Point, Spot }
import ./message
import ./session
import ./sound

// A press that moves less far than this is a click. It's measured on the screen, since a finger
// slips just as far when the picture is small.
const drag_pixels = 15.0

data Grip { jar: Jar, pointer: Int, start: Point, at: Point, is_drag: Bool = false }

pub var held: Jar? = none
var grip: Grip? = none

// What the pointer is over, which a click or a dropped jar would go to. During a drag, only the
// pointer that's dragging counts.
pub var target: Spot? = none

// A mouse sends a click after a drag, which mustn't count as a touch of its own.
var has_dragged = false

// How far from its place the latest move's jar was dropped, which is where its trip starts.
pub var drop_offset = Point {}

pub live is_dragging = @drag_offset is not none

pub live drag_offset: Point? = if @grip is some(grip) and grip.is_drag {
  grip.at.minus(grip.start)
} else {
  none
}

// The game can also change under the player's hand, as when another tab makes a move.
task let_go {
  restart on session.position

  put_down()
}

pub fn play(act: Act) {
  @drop_offset = @drag_offset else Point {}
  put_down()
  if session.play(act) is some(news) { sound.announce(news) }
}

pub fn put_down() {
  hold(none)
  @grip = none
}

fn hold(jar: Jar?) {
  @held = jar
  message.hear(:took_or_put_down_jar)
}

// The first touch picks a jar up, and the second uses it or puts it down.
pub fn touch(spot: Spot) {
  if session.game.is_won() { return }
  if @held is some(jar) {
    if spot == :jar(jar) { put_down() } else { play(spot.act_with(jar)) }
  } else if spot is :jar(jar) {
    hold(jar)
  } else {
    message.hear(:touched_without_jar)
  }
}

pub fn click(spot: Spot, is_from_keyboard: Bool) {
  if is_from_keyboard or not @has_dragged { touch(spot) }
}

pub fn press(spot: Spot?, pointer: Int, at: Point) {
  if @grip is some(grip) and grip.pointer != pointer { return }
  @has_dragged = false
  if spot is some(:jar(jar)) { @grip = Grip { jar, pointer, start: at, at } }
}

pub fn move(pointer: Int, at: Point, over: Spot?, units_per_pixel: F64) {
  aim(pointer, over)
  if @grip is some(grip) and grip.pointer == pointer {
    pixels = at.minus(grip.start).length() / units_per_pixel
    if not grip.is_drag and pixels < drag_pixels { return }
    hold(grip.jar)
    @has_dragged = true
    @grip = Grip { ..grip, at, is_drag: true }
  }
}

pub fn aim(pointer: Int, over: Spot?) {
  if not @is_dragging or @grip?.pointer == pointer { @target = over }
}

pub fn release(pointer: Int) {
  if @grip?.pointer != pointer { return }
  if @is_dragging {
    if @target is some(spot) { touch(spot) } else { put_down() }
  }

  @grip = none
}

pub fn cancel(pointer: Int) {
  if @grip?.pointer == pointer { put_down() }
}
