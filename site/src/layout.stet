// Where things stand in the picture, in its own units.
import ./game { Camel }
import ./jars { Jar }

pub const width = 900.0
pub const height = 500.0

// The palm, the well and the camels stand on this line, behind the jars.
pub const yard_y = 305.0
pub const palm_x = 80.0
pub const well_x = 255.0

// The jars stand on this one.
pub const rug_y = 470.0

const herd_x = 655.0
const camel_spacing = 168.0

pub data Point { x: F64, y: F64 }

// Every unknown jar is drawn equally tall, so the picture gives no size away.
pub fn jar_height(jar: Jar) -> F64 {
  if jar == 0 { 96.0 } else { 138.0 }
}

pub data Layout { jar_count: Int, camel_count: Int }

pub fn Layout.jar_mouth(self, jar: Jar) -> Point {
  Point { x: width * (F64(jar) + 0.5) / F64(@jar_count), y: rug_y - jar_height(jar) }
}

pub fn Layout.camel_x(self, camel: Camel) -> F64 {
  herd_x + (F64(camel) - F64(@camel_count - 1) / 2.0) * camel_spacing
}
