// What the jars and the camels are called.
import ./game { Camel }
import ./jars { Jar }

pub table Glaze | title: Str | letter: Str {
  amber         | "Amber"    | "A"
  blue          | "Blue"     | "B"
  coral         | "Coral"    | "C"
  damson        | "Damson"   | "D"
}

pub fn glaze(jar: Jar) -> Glaze { Glaze.all[jar] }
pub fn jar_name(jar: Jar) -> Text { glaze(jar).title }

pub table camel_name(camel: Camel) -> Str {
  0    => "Zahra"
  1    => "Idris"
  else => "Noor"
}
