// The game that's being played.
import ./game { Act, Report }
import ./layout { Layout }
import ./ledger { Guess }
import ./narration
import ./route { Well }

// What came of the latest act, with the sizes that it got chalked.
pub data News { report: Report, proved: List<Guess> }

pub var game = Well.gate.deal(Well.gate.first_seed)
pub var news: News? = none

pub live places = Layout { jar_count: @game.jar_count(), camel_count: @game.rations().size }

pub live message = match @news {
  some(news) =>
    narration.report_text(@game, news.report) + narration.proved_text(@game, news.proved)
  none => narration.opening(@game)
}

pub fn play(act: Act) {
  marks_before = @game.chalk_marks()
  report = @game.play(act)
  @news = News { report, proved: @game.chalk_marks().filter(mark => not marks_before.has(mark)) }
}
