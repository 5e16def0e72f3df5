// The wells along the caravan's route, from the easiest to the hardest.
import ./deal { CamelCount, Deal }
import ./game { Game, Light }
import ./jars { Liters }
import ./terms { JarCount, Terms }

// `first_seed` deals the jars that everyone meets on their first visit.
pub table Well | title: Str | jar_count: JarCount | smallest: Liters | largest: Liters
    | camels: CamelCount | light: Light | first_seed: Int {
  gate   | "Town Gate"     | 2 | 3 | 8  | 1 | :day   | 11
  palm   | "Lone Palm"     | 2 | 4 | 12 | 2 | :day   | 6
  salt   | "Salt Flats"    | 3 | 3 | 10 | 2 | :day   | 2
  moon   | "Moon Pool"     | 2 | 3 | 12 | 2 | :night | 4
  dunes  | "Singing Dunes" | 3 | 5 | 15 | 3 | :day   | 7
  jackal | "Jackal's Rest" | 3 | 4 | 13 | 2 | :night | 1
  mirage | "Great Mirage"  | 4 | 6 | 18 | 3 | :day   | 7
  stars  | "Well of Stars" | 4 | 7 | 19 | 3 | :night | 4
}

fn Well.draw(self, seed: Int) -> Deal {
  terms = Terms { jar_count: @jar_count, smallest: @smallest, largest: @largest }
  Deal(terms, @camels, seed)
}

pub fn Well.deal(self, seed: Int) -> Game { Game(@draw(seed), @light) }

// The first seed from `start` on that deals other jars than `present` does. The early wells have
// so few sets of jars that a seed taken at random would often repeat them.
pub fn Well.seed_for_new_jars(self, present: Int, start: Int) -> Int {
  claim @draw(result).sizes != @draw(present).sizes

  sizes = @draw(present).sizes
  var seed = start
  while @draw(seed).sizes == sizes { seed += 1 }
  seed
}

pub fn Well.next(self) -> Well? { Well.all.get(Int(self) + 1) }
