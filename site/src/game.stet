// One visit to a well: chalk every jar's size on it, and then water the camels.
import ./algebra { Observation, observe }
import ./deal { Deal, max_camels }
import ./jars { Jar, Jars, Liters, Move, Sizes, max_jars }
import ./ledger { Guess, Ledger, explains, replay }

pub type Camel = Int where 0 <= it < max_camels

// By day a size is chalked as soon as it's proven. By night the player has to name it.
pub type Light = day | night

pub type Act = move(Move) | offer(jar: Jar, camel: Camel) | chalk(Guess) | strike(List<Guess>) | ask

// What came of an act.
pub type Report =
  | moved(Observation)
  | pointless(Move)
  | drank(jar: Jar, camel: Camel)
  | spat(jar: Jar, camel: Camel)
  | nothing_to_offer(Jar)
  | too_soon
  | not_thirsty(Camel)
  | chalked(Guess)
  | contradicted(Guess)
  | unproven(Guess)
  | struck(List<Guess>)
  | asked

// The real sizes are private, so the page can't show one before it has been chalked.
pub type Game {
  deal: Deal,
  jars: Jars,
  is_chalked: [Bool; max_jars] = [false; max_jars],
  // Whether a hint has been paid for since water last moved, or a size was last chalked.
  is_hint_paid: Bool = false,
  pub readonly light: Light,
  pub readonly ledger: Ledger,
  pub readonly drunk: [Liters; max_camels] = [0, 0, 0],
  // The sizes that the player has found to be wrong, by a refused chalk mark or by striking out.
  pub readonly found_wrong: List<Guess> = [],
  pub readonly moves: Int = 0,
}
  // The ledger never rules out the truth.
  claim @ledger.possible.has(@deal.sizes)
  claim @jars == replay(@deal.sizes, @ledger.seen)
  claim @ledger.terms == @deal.terms and @ledger.has_a_line_for_each_loss()
  claim @ledger.has_news_for_each_loss()
  // A size is chalked only when the pours leave no other.
  claim every jar in 0..max_jars {
    if @is_chalked[jar] {
      every sizes in @ledger.possible { sizes[jar] == @deal.sizes[jar] }
    }
  }
  // By day it's chalked as soon as they do. By night too, for a size that was never a secret.
  claim every jar in 0..max_jars {
    is_proven = @ledger.proves(Guess { jar, size: @deal.sizes[jar] })
    if (@light == :day and is_proven) or jar == 0 or jar >= @deal.terms.jar_count {
      @is_chalked[jar]
    }
  }
  // A camel has had its exact ration, or nothing.
  claim every camel in 0..max_camels {
    @drunk[camel] == 0 or @deal.rations().get(camel) == @drunk[camel]
  }

pub fn Game.new(deal: Deal, light: Light) -> Game {
  claim result.deal == deal and result.light == light and result.ledger.seen.is_empty()
  claim result.moves == 0 and result.drunk.sum() == 0 and result.found_wrong.is_empty()
  claim not result.is_hint_paid

  ledger = Ledger(deal.terms)
  Game { deal, jars: Jars(deal.sizes), is_chalked: proven_jars(ledger), light, ledger }
}

// Only claims can call these, so they tell the page nothing.
pub spec fn Game.real_deal(self) -> Deal { @deal }
pub spec fn Game.real_jars(self) -> Jars { @jars }

// Whether the two games differ in nothing but their jars' real sizes and contents.
pub spec fn Game.is_twin_of(self, other: Game) -> Bool {
  @ledger == other.ledger
    and @light == other.light
    and @moves == other.moves
    and @is_chalked == other.is_chalked
    and @found_wrong == other.found_wrong
    and @deal.rations() == other.deal.rations()
    and @drunk == other.drunk
}

pub fn Game.jar_count(self) -> Int { @deal.terms.jar_count }
pub fn Game.rations(self) -> List<Liters> { @deal.rations() }

pub fn Game.chalked_size(self, jar: Jar) -> Liters? {
  claim (result is not none) == @is_chalked[jar]

  // No size is given away before the pours have proved it.
  claim if result is some(size) {
    @ledger.proves(Guess { jar, size }) and size == @jars.sizes[jar]
  }

  if @is_chalked[jar] { @deal.sizes[jar] } else { none }
}

pub fn Game.chalk_marks(self) -> List<Guess> {
  claim every mark: Guess {
    result.has(mark) == (mark.jar < @jar_count() and @chalked_size(mark.jar) == mark.size)
  }

  var marks = List<Guess>()
  for jar in 0..@jar_count() {
    if @chalked_size(jar) is some(size) { marks.push(Guess { jar, size }) }
  }

  marks
}

// The jars as they stand, once nothing about them is a secret.
pub fn Game.known_jars(self) -> Jars? {
  claim (result is none) == any jar in 0..max_jars { @chalked_size(jar) is none }
  claim if result is some(jars) {
    jars == @jars and every sizes in @ledger.possible { sizes == jars.sizes }
  }

  if @is_chalked.has(false) { none } else { @jars }
}

pub fn Game.is_empty(self, jar: Jar) -> Bool {
  claim result == (@jars.water[jar] == 0)

  @jars.is_empty(jar)
}

pub fn Game.is_full(self, jar: Jar) -> Bool {
  claim result == (@jars.water[jar] == @deal.sizes[jar])

  @jars.is_full(jar)
}

pub fn Game.is_thirsty(self, camel: Camel) -> Bool {
  claim result == (@deal.rations().get(camel) is some(ration) and @drunk[camel] != ration)

  camel < @rations().size and @drunk[camel] == 0
}

pub fn Game.is_won(self) -> Bool {
  claim result == every camel, ration in @deal.rations() { @drunk[camel] == ration }

  @drunk.count(liters => liters > 0) == @rations().size
}

// What the rules say should come of an act.
pub spec fn Game.ruling(self, act: Act) -> Report {
  match act {
    :move(move) if @jars.after(move) == @jars => :pointless(move)
    :move(move) => :moved(observe(@jars, move))
    :offer(_, camel) if camel >= @deal.rations().size or @drunk[camel] > 0 => :not_thirsty(camel)
    :offer(_, _) if @is_chalked != [true; max_jars] => :too_soon
    :offer(jar, _) if @jars.water[jar] == 0 => :nothing_to_offer(jar)
    :offer(jar, camel) if @jars.water[jar] == @deal.rations()[camel] => :drank(jar, camel)
    :offer(jar, camel) => :spat(jar, camel)
    :chalk(guess) if @ledger.proves(guess) => :chalked(guess)
    :chalk(guess) if @ledger.leaves_open(guess) => :unproven(guess)
    :chalk(guess) => :contradicted(guess)
    :strike(guesses) => :struck(guesses.filter(guess => not @ledger.leaves_open(guess)))
    :ask => :asked
  }
}

// This is the only way in which the page can change a game, so its claims cover every field.
pub fn Game.play(edit self, act: Act) -> Report {
  claim result == (old self).ruling(act)
  claim @deal == old @deal and @light == old @light

  // Water comes only from the well, and goes only to the palm or into a camel.
  claim act is :move(:fill(_) | :empty(_))
    or @jars.water.sum() + @drunk.sum() == old @jars.water.sum() + old @drunk.sum()

  // The jars do what's reported, and the ledger records just that.
  claim match result {
    :moved(seen) => @jars == (old @jars).after(seen.move()) and @ledger.follows(old @ledger, seen)
    :drank(jar, _) =>
      @jars == (old @jars).after(:empty(jar)) and @ledger.follows(old @ledger, :emptied(jar))
    else => @jars == old @jars and @ledger == old @ledger
  }

  claim every camel, liters in @drunk {
    liters
      == if result is :drank(jar, served) and served == camel {
        old @jars.water[jar]
      } else {
        old @drunk[camel]
      }
  }

  // Chalk stays on, and by night only the player adds to it.
  claim every jar, was_chalked in old @is_chalked {
    is_due = was_chalked or (result is :chalked(guess) and guess.jar == jar)
    if is_due or @light == :night { @is_chalked[jar] == is_due }
  }

  claim match result {
    :contradicted(guess) => @found_wrong == old @found_wrong + [guess]
    :struck(guesses) => @found_wrong == old @found_wrong + guesses
    else => @found_wrong == old @found_wrong
  }

  spec is_free = result is :pointless(_)
      | :nothing_to_offer(_)
      | :too_soon
      | :not_thirsty(_)
      | :chalked(_)
      | :struck(_)
    or (result == :asked and old @is_hint_paid)
  claim @moves - old @moves == if is_free { 0 } else { 1 }

  // Offering an empty jar changes nothing at all, whichever camel it's taken to, and whenever.
  claim if act is :offer(jar, _) and old @jars.water[jar] == 0 { identical(self, old self) }

  // Striking out never costs a move, shifts water or chalks a jar, and a paid hint stays paid.
  claim if act is :strike(_) {
    @moves == old @moves
      and @jars == old @jars
      and @is_chalked == old @is_chalked
      and @is_hint_paid == old @is_hint_paid
  }

  position = (@jars, @is_chalked)
  report = match act {
    :move(move) => @move_water(move)
    :offer(jar, camel) => @offer(jar, camel)
    :chalk(guess) => @chalk(guess)
    :strike(guesses) => @strike(guesses)
    :ask => Report.asked
  }

  if @costs_a_move(report) { @moves += 1 }
  if (@jars, @is_chalked) != position { @is_hint_paid = false }
  if report == :asked { @is_hint_paid = true }
  report
}

pub fn Game.after(take self, acts: [Act]) -> Game {
  claim result.deal == old @deal and result.light == old @light

  // No act is skipped, repeated or played out of turn.
  claim result == (old self).then_each(acts)

  spec start = self
  for at, act in acts {
    invariant self == start.then_each(acts[..at])

    _ = @play(act)
  }

  self
}

spec fn Game.then_each(self, acts: [Act]) -> Game {
  latest = acts.last() else return self
  @then_each(acts[..acts.size - 1]).then(latest)
}

// These two are only for the claims.
fn Game.then(take self, act: Act) -> Game {
  _ = @play(act)
  self
}

fn Game.has_a_free_hint(self) -> Bool { @then(:ask).moves == @moves }

// Nobody pays twice for a hint about one position, whatever they try in between.
pub proof fn a_hint_is_paid_for_once(game: Game, act: Act) {
  spec next = game.then(act)
  spec is_same_position = next.jars == game.jars and next.is_chalked == game.is_chalked
  claim next.has_a_free_hint() == (act == :ask or (is_same_position and game.has_a_free_hint()))
}

fn Game.costs_a_move(self, report: Report) -> Bool {
  match report {
    :moved(_) | :drank(_, _) | :spat(_, _) | :contradicted(_) | :unproven(_) => true
    :asked => not @is_hint_paid
    :pointless(_) | :nothing_to_offer(_) | :too_soon | :not_thirsty(_) => false
    :chalked(_) | :struck(_) => false
  }
}

fn Game.move_water(edit self, move: Move) -> Report {
  claim @deal == old @deal and @drunk == old @drunk and @jars == (old @jars).after(move)
  claim @ledger.seen == old @ledger.seen
    or @ledger.seen == old @ledger.seen + [observe(old @jars, move)]
  claim every jar in 0..max_jars {
    if old @is_chalked[jar] { @is_chalked[jar] }
  }

  if not @jars.is_changed_by(move) { return :pointless(move) }
  observation = observe(@jars, move)
  @jars = @jars.after(move)
  @ledger.record(observation)
  prove @ledger.possible.has(@deal.sizes)
  prove every jar in 0..max_jars {
    if @is_chalked[jar] { @ledger.proves(Guess { jar, size: @deal.sizes[jar] }) }
  }

  if @light == :day { @is_chalked = proven_jars(@ledger) }
  :moved(observation)
}

fn Game.offer(edit self, jar: Jar, camel: Camel) -> Report {
  spec is_exact = (old @rations()).get(camel) == old @jars.water[jar]
  spec is_deduced = every each in 0..max_jars { old @is_chalked[each] }
  claim (result is :drank(_, _)) == (is_exact and is_deduced and old @drunk[camel] == 0)
  claim if result is :drank(_, _) {
    @drunk[camel] == old @jars.water[jar] and @jars == (old @jars).after(:empty(jar))
  } else {
    identical(self, old self)
  }

  if not @is_thirsty(camel) { return :not_thirsty(camel) }
  if @known_jars() is none { return :too_soon }
  if @is_empty(jar) { return :nothing_to_offer(jar) }
  liters = @jars.water[jar]
  if liters != @rations()[camel] { return :spat(jar, camel) }
  _ = @move_water(:empty(jar))
  @drunk[camel] = liters
  :drank(jar, camel)
}

// A lucky guess is refused like any other that's still open, so guessing gives nothing away.
fn Game.chalk(edit self, guess: Guess) -> Report {
  claim (result is :chalked(_))
    == every sizes in @ledger.possible { sizes[guess.jar] == guess.size }

  if @ledger.proven_size(guess.jar) == guess.size {
    @is_chalked[guess.jar] = true
    return :chalked(guess)
  }

  if @ledger.can_be(guess.jar, guess.size) { return :unproven(guess) }
  @found_wrong.push(guess)
  :contradicted(guess)
}

// The slate picks the sizes. They're checked here too, since a save can be written by hand.
fn Game.strike(edit self, guesses: [Guess]) -> Report {
  ruled_out = guesses.filter(guess => not @ledger.can_be(guess.jar, guess.size))
  @found_wrong.extend(ruled_out)
  :struck(ruled_out)
}

fn proven_jars(ledger: Ledger) -> [Bool; max_jars] {
  claim every sizes in ledger.possible {
    every jar in 0..max_jars {
      result[jar] == ledger.proves(Guess { jar, size: sizes[jar] })
    }
  }

  var is_proven = [false; max_jars]
  for jar in 0..max_jars { is_proven[jar] = ledger.proven_size(jar) is not none }
  is_proven
}

// Whether the page shows this size crossed out.
pub fn Game.is_struck(self, guess: Guess) -> Bool {
  claim if result { @deal.sizes[guess.jar] != guess.size }

  // By day, every size that contradicts the pours is struck. By night, one is only struck once the
  // player has tried it or struck it out, or has chalked its jar.
  spec is_contradicted = every sizes: Sizes {
    if sizes[guess.jar] == guess.size and @deal.terms.allows(sizes) {
      not explains(sizes, @ledger.seen)
    }
  }

  claim match @light {
    :day => result == is_contradicted
    :night => result
      == (is_contradicted and (@found_wrong.has(guess) or @chalked_size(guess.jar) is not none))
  }

  is_shown = @light == :day or @is_chalked[guess.jar] or @found_wrong.has(guess)
  is_shown and not @ledger.can_be(guess.jar, guess.size)
}

// The page can always say which pour struck a size.
pub proof fn a_struck_size_has_its_line(game: Game, guess: Guess) {
  require game.ledger.terms.choices(guess.jar).has(guess.size) and game.is_struck(guess)
  claim game.ledger.line_against(guess) is not none
}

// Striking out strikes each of its sizes that the pours rule out, and no other size.
pub proof fn a_strike_strikes_just_its_sizes(game: Game, guesses: List<Guess>, guess: Guess) {
  claim game.then(:strike(guesses)).is_struck(guess)
    == (game.is_struck(guess) or (guesses.has(guess) and not game.ledger.leaves_open(guess)))
}

// No act brings a struck size back.
pub proof fn a_struck_size_stays_struck(game: Game, act: Act, guess: Guess) {
  require game.is_struck(guess)
  claim game.then(act).is_struck(guess)
}
