// The message above the picture: which one wins, and what ends it. A remark covers the news, and
// with neither, the message says how the game stands.
import ./game { Game, Report }
import ./journey { Progress }
import ./ledger { Guess }
import ./narration

// What came of the latest act, with the sizes that it got chalked.
pub data News { report: Report, proved: List<Guess> }

// Why a gesture did nothing. A newer remark replaces an older one.
type Remark = dropped | no_jar

pub type Event =
  | acted(news: News, progress: Progress)
  | penciled(Progress)
  | game_changed(Progress)
  | left_game
  | dropped_gesture
  | touched_without_jar
  | took_or_put_down_jar

var remark: Remark? = none
pub var news: News? = none

// The point in the game that the news is about.
var news_is_about: Progress? = none

pub fn hear(event: Event) {
  match event {
    :acted(news, progress) => (@remark, @news, @news_is_about) = (none, news, progress)

    // The news outlasts this tab's pencil marks, but nothing that another tab plays or pencils.
    :penciled(progress) => @news_is_about = progress
    :game_changed(progress) => if @news_is_about != progress { @news = none }

    // The player has asked to travel, or to wipe the game.
    :left_game => (@remark, @news) = (none, none)

    // This outlasts the other tab's next move, which may come before the player has read it.
    :dropped_gesture => @remark = :dropped

    :touched_without_jar => @remark = :no_jar
    :took_or_put_down_jar => if @remark == :no_jar { @remark = none }
  }
}

pub view Message(game: Game) {
  // A hint can be slow to work out, so it's kept while a remark covers it.
  live story = match @news {
    some(news) =>
      narration.report_text(game, news.report) + narration.proved_text(game, news.proved)
    none => narration.situation(game)
  }

  <p class="message" role="status">
    match @remark {
      // Another well or new jars draw the status afresh, and then only an alert is announced.
      some(:dropped) => <span role="alert">
        "Another tab changed the journey, so that wasn't done."
      </span>
      some(:no_jar) => "Pick up a jar first, and then choose where to take it."
      none => "{@story}"
    }
  </p>
}
