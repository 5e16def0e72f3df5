// Keeps the journey in the browser, and recovers when a save fails or is lost.
import json
import storage
import widgets/toasts
import ./game { Act }
import ./journey { Journey, Stars, Stop, Visit }
import ./message

const save_key = "journey"

// The slot's own notice can't be brought back once it's dismissed, so the page draws one.
live slot =
  storage.slot(save_key, Journey {}, shows_notice: false, on.outside_change: tell_if_removed())

// This includes any changes that couldn't be saved.
pub live journey = @slot.value

var is_notice_dismissed = false
pub live has_notice = @slot.has_failed and not @is_notice_dismissed

// What was in storage when a save last failed. Any other text there is newer.
var text_at_failure: Text? = none

// After a failed save, the slot doesn't hear other tabs, so this does.
live _ = storage.watch(save_key, on.outside_change: recover_if_overtaken())

// Every change to the journey goes through here, and saves any earlier ones that failed.
pub fn change_journey<R: Owned>(make_change: pure fn(edit Journey) -> R) -> R {
  recover_if_overtaken()
  answer = @slot.change(make_change)
  track_failure()
  answer
}

// Puts `latest` in place of the game that's shown. If another tab has changed that game, this
// returns false, and the page shows the newer one and says so. Full storage doesn't make it false.
pub fn record(shown: Stop, latest: Visit) -> Bool {
  is_recorded = change_journey(journey => journey.record(shown, latest))
  if not is_recorded { message.hear(:dropped_gesture) }
  is_recorded
}

// `stars` is 0 unless the act wins. A win that isn't saved brings back a dismissed notice.
pub fn record_act(shown: Stop, act: Act, stars: Stars) -> Bool {
  is_recorded = record(shown, Visit { ..shown.visit.after(act), stars })
  if is_recorded and stars > 0 { @is_notice_dismissed = false }
  is_recorded
}

// This is for an act that changes nothing. While there are unsaved moves, it tries to save them,
// and is false, as `record` is, if another tab's game has replaced them.
pub fn confirm_game(shown: Stop) -> Bool { not @slot.has_failed or record(shown, shown.visit) }

// There may be room by now, and no later gesture to find that out.
task retry_on_leaving {
  run while @slot.has_failed

  loop {
    await Window.wait_for(["pagehide"])
    try_saving_again()
  }
}

// The slot has no call for trying again, but it saves after any change, even an empty one.
fn try_saving_again() {
  change_journey(_ => {})
}

pub fn dismiss_notice() { @is_notice_dismissed = true }

fn track_failure() {
  if @slot.has_failed {
    @text_at_failure = Storage.get(:local, save_key)
  } else {
    @is_notice_dismissed = false
  }
}

// A slot that has failed won't change a save that has changed since, even when there's room. So
// another tab's journey replaces this tab's unsaved moves, and gets its stars. A save that's been
// removed or damaged has nothing to replace them with.
fn recover_if_overtaken() {
  if not @slot.has_failed { return }
  text = Storage.get(:local, save_key)
  if text == @text_at_failure { return }
  newer = if text is some(found) { json.try_decode<Journey>(found) } else { none }
  @slot.set(newer?.with_stars_of(@journey) else @journey)
  track_failure()
  tell_if_removed()
}

// An open tab keeps its journey if the save is damaged, but starts afresh if it's removed.
fn tell_if_removed() {
  if @slot.found is none { tell_of_loss() }
}

task tell_if_unreadable {
  if not @slot.is_unreadable { return }

  // A screen reader announces what's added to the list of toasts, so that has to be drawn first.
  await next_draw()
  tell_of_loss()
}

fn tell_of_loss() {
  text = "Your saved journey couldn't be read, so a new one has begun."
  toasts.show(text, kind: :error, duration: 0s)
}
