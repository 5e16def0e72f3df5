// A jar's picture. It's drawn with its mouth at the origin, which is what it tips around.
import ./jars { Jar, Liters }
import ./layout { jar_height }
import ./names { Glaze, glaze }

table outline(glaze: Glaze) -> Str {
  :amber  => "M-21 0 Q-15 9 -17 17 C-52 28 -52 76 -22 94 Q0 99 22 94 C52 76 52 28 17 17 Q15 9 21 0Z"
  :blue   => "M-23 0 Q-14 14 -18 28 C-74 40 -60 104 -26 135 Q0 141 26 135 C60 104 74 40 18 28 Q14 14 23 0Z"
  :coral  => "M-23 0 Q-13 18 -22 36 C-66 66 -68 116 -32 135 Q0 142 32 135 C68 116 66 66 22 36 Q13 18 23 0Z"
  :damson => "M-23 0 Q-17 10 -19 20 Q-50 24 -52 48 Q-52 100 -38 134 Q0 143 38 134 Q52 100 52 48 Q50 24 19 20 Q17 10 23 0Z"
}

table handles(glaze: Glaze) -> Str {
  :amber  => "M18 11 C48 0 62 32 40 50"
  :blue   => "M17 13 C50 4 58 28 46 50 M-17 13 C-50 4 -58 28 -46 50"
  :coral  => "M18 15 C62 8 72 50 48 72"
  :damson => "M48 44 C70 40 70 72 48 72 M-48 44 C-70 40 -70 72 -48 72"
}

// Draw these once, for every Pot to trim its decoration by.
pub view Outlines() {
  for look in Glaze.all {
    <clipPath id="outline-{Int(look)}"><path d={outline(look)}/></clipPath>
  }
}

pub view Pot(jar: Jar, size: Liters?, is_full: Bool) {
  live look = glaze(jar)
  live belly_y = jar_height(jar) * 0.57

  <g class="pot {@look.name}" class.full={is_full}>
    <path class="handle" d={handles(@look)}/>
    <path class="clay" d={outline(@look)}/>
    <g clip-path="url(#outline-{jar})">
      <rect class="foot" x="-70" y={jar_height(jar) - 13.0} width="140" height="20"/>
      <path class="band" d="M-70 {jar_height(jar) * 0.3}{" l7 -6 l7 6".repeat(10)}"/>
      <path class="shade" d="M8 0 Q58 {@belly_y} 12 {jar_height(jar) + 4.0} H80 V0Z"/>
      <path class="gleam" d="M{jar_height(jar) * -0.31} {@belly_y - 12.0} q-4 12 0 24"/>
    </g>
    <ellipse class="clay lip" rx="26" ry="8"/>
    <ellipse class="mouth" rx="20" ry="5"/>
    if size is some(liters) {
      <text class="chalk" y={@belly_y + 17.0}>"{liters}"</text>
    } else {
      <text class="unknown" y={@belly_y + 17.0}>{@look.letter}</text>
    }
  </g>
}
