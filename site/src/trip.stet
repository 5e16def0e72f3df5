// The trip that a jar makes to act out a move. It's only for show: the move has already been made,
// and the next one can cut it short. Every pour looks alike, however much water moved.
import ./game { Report }
import ./jars { Jar, Outcome }
import ./layout { Layout, Point, palm_x, well_x, yard_y }

pub data Stream { from: Point, to: Point }
pub data Cry { words: Text, at: Point }

// The jar's mouth goes to `stop`, where the jar tips by `tilt` degrees.
pub data Trip {
  jar: Jar,
  stop: Point,
  tilt: F64 = 0.0,
  scale: F64 = 0.72,
  stream: Stream? = none,
  cry: Cry? = none,
}

const tipped = 105.0

pub fn trip_for(report: Report, places: Layout) -> Trip? {
  match report {
    :moved(:poured(from, to, outcome)) => pouring(places, from, to, outcome)
    :moved(:filled(jar)) => {
      stop = in_yard(well_x + 58.0, 48.0)
      Trip { jar, stop, stream: Stream { from: in_yard(well_x + 14.0, 100.0), to: stop } }
    }
    :moved(:emptied(jar)) => {
      stop = in_yard(palm_x + 44.0, 66.0)
      Trip {
        jar,
        stop,
        tilt: -tipped,
        stream: Stream { from: stop, to: in_yard(palm_x + 18.0, 0.0) },
      }
    }
    :drank(jar, camel) => {
      x = places.camel_x(camel)
      stop = in_yard(x - 134.0, 186.0)
      Trip { jar, stop, tilt: tipped, stream: Stream { from: stop, to: in_yard(x - 112.0, 160.0) } }
    }
    :spat(jar, camel) => {
      x = places.camel_x(camel)
      Trip {
        jar,
        stop: in_yard(x - 140.0, 130.0),
        cry: Cry { words: "Ptui!", at: in_yard(x - 165.0, 160.0) },
      }
    }
    else => none
  }
}

fn in_yard(x: F64, above_ground: F64) -> Point { Point { x, y: yard_y - above_ground } }

fn pouring(places: Layout, from: Jar, to: Jar, outcome: Outcome) -> Trip {
  mouth = places.jar_mouth(to)
  direction = if from < to { 1.0 } else { -1.0 }
  stop = Point { x: mouth.x - direction * 28.0, y: mouth.y - 70.0 }
  cry = Cry { words: cry_for(outcome), at: Point { x: stop.x, y: stop.y - 84.0 } }
  Trip {
    jar: from,
    stop,
    tilt: direction * tipped,
    scale: 1.0,
    stream: Stream { from: stop, to: mouth },
    cry,
  }
}

table cry_for(outcome: Outcome) -> Str {
  :ran_dry => "Ran dry"
  :brimmed => "To the brim"
  :both    => "Both at once!"
}
