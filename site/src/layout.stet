// Where things stand in the picture, in its own units.
import ./game { Act, Camel }
import ./jars { Jar }

pub const width = 900.0
pub const height = 500.0

// The palm, the well and the camels stand on this line, behind the jars.
pub const yard_y = 305.0
pub const palm_x = 80.0
pub const well_x = 255.0

// The jars stand on this one.
pub const rug_y = 470.0

const herd_x = 655.0
const camel_spacing = 168.0

pub data Point { x: F64 = 0.0, y: F64 = 0.0 }

pub fn Point.minus(self, other: Point) -> Point { Point { x: @x - other.x, y: @y - other.y } }
pub fn Point.length(self) -> F64 { @x.hypot(@y) }

// Every unknown jar is drawn equally tall, so the picture gives no size away.
pub fn jar_height(jar: Jar) -> F64 {
  if jar == 0 { 96.0 } else { 138.0 }
}

pub data Layout { jar_count: Int, camel_count: Int }

pub fn Layout.jar_mouth(self, jar: Jar) -> Point {
  Point { x: width * (F64(jar) + 0.5) / F64(@jar_count), y: rug_y - jar_height(jar) }
}

pub fn Layout.camel_x(self, camel: Camel) -> F64 {
  herd_x + (F64(camel) - F64(@camel_count - 1) / 2.0) * camel_spacing
}

// Something that a jar can be taken to.
pub type Spot = jar(Jar) | well | palm | camel(Camel)

pub fn Spot.act_with(self, held: Jar) -> Act {
  match self {
    :jar(other) => :move(:pour(held, other))
    :well => :move(:fill(held))
    :palm => :move(:empty(held))
    :camel(camel) => :offer(held, camel)
  }
}

pub fn Layout.spots(self) -> List<Spot> {
  List.filled_by(@jar_count, jar => Spot.jar(jar))
    + [Spot.palm, Spot.well]
    + List.filled_by(@camel_count, camel => Spot.camel(camel))
}

pub data Area { left: F64, top: F64, right: F64, bottom: F64 }

fn around(x: F64, reach: F64, top: F64, bottom: F64) -> Area {
  Area { left: x - reach, top, right: x + reach, bottom }
}

pub fn Layout.area(self, spot: Spot) -> Area {
  match spot {
    :jar(jar) => around(@jar_mouth(jar).x, 92.0, yard_y + 13.0, height - 8.0)
    :well => around(well_x, 84.0, 125.0, yard_y + 10.0)
    :palm => around(palm_x + 5.0, 78.0, 50.0, yard_y + 10.0)
    :camel(camel) => around(@camel_x(camel) - 36.0, 82.0, 40.0, yard_y + 10.0)
  }
}

// This goes by areas alone. A camel is drawn partly outside its own, so spots.stet looks further.
pub fn Layout.spot_at(self, point: Point) -> Spot? {
  for spot in @spots() {
    area = @area(spot)
    if area.left <= point.x <= area.right and area.top <= point.y <= area.bottom { return spot }
  }

  none
}
