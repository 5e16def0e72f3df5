// The game that's being played, and what the player has in hand.
import ./game { Act, Report }
import ./jars { Jar }
import ./layout { Spot }
import ./ledger { Guess }
import ./narration
import ./route { Well }

// What came of the latest act, with the sizes that it got chalked.
pub data News { report: Report, proved: List<Guess> }

pub var game = Well.gate.deal(Well.gate.first_seed)
pub var news: News? = none
pub var held: Jar? = none

pub live message = match @news {
  some(news) =>
    narration.report_text(@game, news.report) + narration.proved_text(@game, news.proved)
  none => narration.opening(@game)
}

pub fn play(act: Act) {
  marks_before = @game.chalk_marks()
  report = @game.play(act)
  @news = News { report, proved: @game.chalk_marks().filter(mark => not marks_before.has(mark)) }
  @held = none
}

// The first touch picks a jar up, and the second uses it or puts it down.
pub fn touch(spot: Spot) {
  if @held is some(jar) {
    if spot == :jar(jar) { put_down() } else { play(spot.act_with(jar)) }
  } else if spot is :jar(jar) {
    @held = jar
  }
}

pub fn put_down() { @held = none }
