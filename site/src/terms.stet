// What a player is told about the jars before the first pour.
import ./jars { Jar, Liters, Sizes, max_jars }

pub type JarCount = Int where 2 <= it <= max_jars

// The first jar holds `smallest` liters. Each of the others holds more, up to `largest`.
pub data Terms { jar_count: JarCount, smallest: Liters, largest: Liters }
  where 1 <= smallest < largest

pub fn Terms.least(self, jar: Jar) -> Liters {
  if jar == 0 { @smallest } else if jar < @jar_count { @smallest + 1 } else { 0 }
}

pub fn Terms.most(self, jar: Jar) -> Liters {
  if jar == 0 { @smallest } else if jar < @jar_count { @largest } else { 0 }
}

pub fn Terms.allows(self, sizes: Sizes) -> Bool {
  claim result
    == (sizes[0] == @smallest and every jar in 1..max_jars {
      if jar < @jar_count { @smallest < sizes[jar] <= @largest } else { sizes[jar] == 0 }
    })

  for jar, size in sizes {
    if size < @least(jar) or size > @most(jar) { return false }
  }

  true
}

pub fn Terms.every_set(self) -> List<Sizes> {
  claim every sizes: Sizes { result.has(sizes) == @allows(sizes) }

  var sets = List<Sizes>()
  for b in @least(1)..=@most(1) {
    for c in @least(2)..=@most(2) {
      for d in @least(3)..=@most(3) {
        invariant @lists_all_before(sets, b, c, d)

        sets.push([@smallest, b, c, d])
      }
    }
  }

  sets
}

// Whether `sets` has just the allowed sizes that come before b, c, d in dictionary order.
spec fn Terms.lists_all_before(self, sets: [Sizes], b: Int, c: Int, d: Int) -> Bool {
  every sizes: Sizes {
    sets.has(sizes)
      == (@allows(sizes)
        and (sizes[1] < b
          or (sizes[1] == b and (sizes[2] < c or (sizes[2] == c and sizes[3] < d)))))
  }
}

pub fn Terms.choices(self, jar: Jar) -> List<Liters> {
  claim every size: Liters { result.has(size) == (@least(jar) <= size <= @most(jar)) }

  var sizes = List<Liters>()
  for size in @least(jar)..=@most(jar) { sizes.push(size) }
  sizes
}
