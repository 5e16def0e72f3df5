// The picture's backdrop. Its colors are in scenery.css.
import ./game { Light }
import ./layout { height, palm_x, well_x, width, yard_y }

pub view Desert(light: Light) {
  <defs>
    <linearGradient id="sky" x1="0" y1="0" x2="0" y2="1">
      <stop class="zenith" offset="0"/>
      <stop class="horizon" offset="1"/>
    </linearGradient>
  </defs>
  <rect width={width} height="260" fill="url(#sky)"/>
  if light == :day { <Sun/> } else { <NightSky/> }
  <path class="far-dune" d="M0 205 Q110 160 230 196 T470 188 T720 180 T900 196 V300 H0Z"/>
  <path class="near-dune" d="M0 232 Q150 250 330 216 Q400 204 500 228 T900 214 V320 H0Z"/>
  <path
    class="dune-shade"
    d="M362 212 Q420 208 500 228 Q560 243 640 246 Q470 270 400 250 Q392 226 362 212Z"
  />
  <path class="sand" d="M0 268 Q220 250 460 266 T900 258 V{height} H0Z"/>
  <path
    class="ripples"
    d="M24 352 q30 -8 60 0 t60 0 M372 338 q25 -7 50 0 t50 0 M760 362 q28 -8 56 0 t56 0 M60 392 q22 -6 44 0 M520 384 q22 -6 44 0 t44 0 M250 376 q22 -6 44 0"
  />
}

view Sun() {
  <circle class="sun halo" cx="280" cy="68" r="58"/>
  <circle class="sun halo" cx="280" cy="68" r="42"/>
  <circle class="sun" cx="280" cy="68" r="28"/>
  <path class="birds" d="M128 32 q7 -8 13 0 q6 -8 13 0 M172 52 q5 -6 10 0 q5 -6 10 0"/>
}

view NightSky() {
  // Squares, taken modulo a prime, scatter the stars well enough.
  for star in 1..60 {
    <circle
      class="star"
      cx={star * star * 37 % 907}
      cy={star * star * 53 % 173}
      r={0.7 + F64(star % 3) * 0.5}
    />
  }
  <circle class="star halo" cx="280" cy="66" r="46"/>
  <path class="star" d="M282 40 a27 27 0 1 0 19 36 a22 22 0 0 1 -19 -36Z"/>
}

pub view Palm() {
  <g transform="translate({palm_x} {yard_y})">
    <ellipse class="soil" rx="46" ry="10"/>
    <path class="trunk" d="M0 -4 Q-14 -100 12 -186"/>
    <path class="bark" d="M0 -4 Q-14 -100 12 -186"/>
    <g transform="translate(12 -188)">
      for side in [-1, 1] {
        for angle in [-52, -14, 26] {
          <path
            class="frond"
            class.shaded={angle == -14}
            transform="scale({side} 1) rotate({angle})"
            d="M0 0 Q42 -40 86 10 L70 0 L66 8 L54 -4 L48 5 L37 -5 L30 4 L21 -3Z"
          />
        }
      }
      <path class="dates" d="M-9 9 h0 M0 14 h0 M8 8 h0"/>
    </g>
    <path
      class="grass"
      d="M-26 0 l-8 -14 m8 14 v-19 m0 19 l7 -13 M26 2 l-6 -12 m6 12 l2 -17 m-2 17 l9 -10"
    />
  </g>
}

pub view WellHead(is_drawing: Bool) {
  <g transform="translate({well_x} {yard_y})">
    <ellipse class="shadow" cx="6" cy="2" rx="80" ry="14"/>
    <path class="stone" d="M-62 -62 V-6 A62 15 0 0 0 62 -6 V-62Z"/>
    <path
      class="mortar"
      d="M-62 -43 A62 15 0 0 0 62 -43 M-62 -24 A62 15 0 0 0 62 -24 M-36 -49 v18 M4 -47 v19 M42 -50 v18 M-50 -34 v19 M-16 -28 v18 M24 -29 v19 M-34 -11 v17 M6 -9 v18 M44 -13 v17"
    />
    <ellipse class="coping" cy="-62" rx="66" ry="17"/>
    <ellipse class="shaft" cy="-63" rx="50" ry="10"/>
    <ellipse class="water" cy="-59" rx="38" ry="6"/>
    <path class="timber" d="M-57 -64 V-162 M57 -64 V-162 M-70 -150 H70"/>
    <path
      class="rope"
      d="M-8 -157 v14 M-3 -157 v14 M2 -157 v14 M7 -157 v14 M0 -144 V-124 l-13 14 m13 -14 l13 14"
    />
    <g class.tipping={is_drawing}>
      <path class="bucket" d="M-15 -110 h30 l-4 26 h-22Z"/>
      <path class="rope" d="M-13 -102 h26 M-11 -91 h22"/>
    </g>
  </g>
}

pub view Rug() {
  <path class="fringe" d="M42 430 L10 490 M858 430 L890 490"/>
  <path class="rug" d="M44 428 H856 L888 492 H12Z"/>
  <path class="rug-border" d="M56 436 H844 L867 484 H33Z"/>
  for diamond in 0..17 {
    <path class="rug-diamond" d="M{82 + diamond * 46} 449 l16 11 l-16 11 l-16 -11Z"/>
  }
}
