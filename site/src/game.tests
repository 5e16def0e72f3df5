import random
import ./rambler { ActCount, random_act }
import ./terms { Terms }

// Of the sizes 4 and 5, only 5 makes two riddles beside a 3. They are 1 and 4 liters.
fn three_and_five(light: Light) -> Game {
  Game(Deal(Terms { jar_count: 2, smallest: 3, largest: 5 }, 2, 0), light)
}

fn Game.make(edit self, moves: [Move]) {
  for move in moves { _ = @play(:move(move)) }
}

fn Game.camel_wanting(self, liters: Liters) -> Camel {
  @rations().find(liters) else panic("none does")
}

// These prove the size, and leave 3 liters in the small jar and 4 in the large one.
const to_three_and_four: List<Move> = [
  :fill(1), :pour(1, 0), :empty(0), :pour(1, 0), :fill(1), :pour(1, 0), :empty(0), :pour(1, 0),
  :pour(0, 1), :fill(0),
]

test "by day, a size is chalked by the pour that proves it" {
  var game = three_and_five(:day)
  game.make(to_three_and_four[..7])
  expect game.chalked_size(0) == 3 and game.chalked_size(1) is none
  game.make(to_three_and_four[7..8])
  expect game.chalked_size(1) == 5 and game.moves == 8
}

test "a move that shifts no water is free" {
  var game = three_and_five(:day)
  expect game.play(:move(:pour(0, 1))) == :pointless(:pour(0, 1))
  expect game.moves == 0 and game.ledger.lines.is_empty()
}

test "no camel drinks before the sizes are known, even from the right measure" {
  var game = three_and_five(:day)
  game.make(to_three_and_four[..6])
  expect game.jars.water[1] == 4
  expect game.play(:offer(1, game.camel_wanting(4))) == :too_soon
}

test "a camel drinks its exact ration once, and spits at any other" {
  var game = three_and_five(:day)
  game.make(to_three_and_four)
  (one, four) = (game.camel_wanting(1), game.camel_wanting(4))
  expect game.play(:offer(1, one)) == :spat(1, one)
  expect game.play(:offer(1, four)) == :drank(1, four)
  expect game.play(:offer(0, four)) == :not_thirsty(four)
  expect game.is_empty(1) and game.moves == 12 and not game.is_won()

  game.make([:pour(0, 1), :fill(0), :pour(0, 1)])
  expect game.play(:offer(0, one)) == :drank(0, one)
  expect game.is_won()
}

test "by night, the player chalks a size, and only once it's proven" {
  var game = three_and_five(:night)
  (four, five) = (Guess { jar: 1, size: 4 }, Guess { jar: 1, size: 5 })
  expect game.play(:chalk(five)) == :unproven(five)
  expect game.play(:chalk(four)) == :unproven(four)

  game.make(to_three_and_four)
  expect game.chalked_size(1) is none and not game.is_struck(four)
  expect game.play(:chalk(four)) == :contradicted(four)
  expect game.is_struck(four)
  expect game.play(:chalk(five)) == :chalked(five)
  expect game.chalked_size(1) == 5 and game.moves == 13
}

test "striking out is free, chalks nothing, and leaves a hint paid for" {
  var game = three_and_five(:night)
  (four, five) = (Guess { jar: 1, size: 4 }, Guess { jar: 1, size: 5 })
  game.make(to_three_and_four)
  _ = game.play(:ask)
  jars = game.jars
  expect game.play(:strike([four, five])) == :struck([four])
  expect game.is_struck(four) and not game.is_struck(five) and game.chalked_size(1) is none
  _ = game.play(:ask)
  expect game.moves == 11 and game.jars == jars
}

test "a size that's still open can't be struck out, even in advance" {
  var game = three_and_five(:night)
  four = Guess { jar: 1, size: 4 }
  expect game.play(:strike([four])) == :struck([])
  game.make(to_three_and_four)
  expect not game.is_struck(four)
}

test "a game that's played again from its acts is the same game, after each of them" (
  light: Light,
  seed: Int,
  count: ActCount,
) {
  dealt = three_and_five(light)
  var game = copy dealt, acts = List<Act>(), rng = random.new(seed)
  for _ in 0..count {
    act = random_act(game, edit rng)

    // Chance alone would seldom repeat an act.
    for _ in 0..rng.between(1, 2) {
      _ = game.play(act)
      acts.push(act)
      expect dealt.after(acts) == game
    }
  }
}
