// A camel's picture. It faces left, with the ground under its belly at the origin.
import ./game { Camel }
import ./jars { Liters }
import ./names { camel_name }

pub view Dromedary(camel: Camel, ration: Liters, is_thirsty: Bool) {
  <g class="camel camel-{camel}" class.watered={not is_thirsty} data-camel="{camel}">
    <ellipse class="shadow" rx="70" ry="9"/>
    <g class="legs">
      <path class="leg far" d="M-16 -84 l5 42 l-1 39 h-7 M32 -84 l2 40 l-7 41 h-7"/>
      <path class="leg" d="M-30 -88 l-4 45 l2 42 h-7 M46 -90 l10 46 l-3 43 h-7"/>
    </g>
    <g class="torso">
      <path class="tail" d="M58 -106 q14 10 11 42"/>
      <path
        class="coat"
        d="M-48 -100 C-48 -122 -32 -126 -24 -138 C-12 -170 22 -170 34 -138 C44 -126 62 -124 62 -100 C62 -72 36 -68 6 -68 C-26 -68 -48 -76 -48 -100Z"
      />
      <path class="blanket" d="M-25 -138 C-12 -172 22 -172 35 -138 L37 -98 Q5 -90 -26 -98Z"/>
      <path
        class="braid"
        d="M-25 -109 Q5 -101 36 -109 M-24 -132 l10 8 l10 -8 l9 8 l9 -8 l10 8 l10 -8"
      />
      <path class="tassels" d="M-23 -93 Q5 -86 36 -93"/>
      <path class="leg far folded" d="M-22 -76 L-50 -69 H-18 M46 -80 L24 -69 H56"/>
      <Head is_thirsty={is_thirsty}/>
      <g transform="translate(-11 -88)">
        <rect class="plate" x="-55" y="-20" width="110" height="40" rx="12"/>
        <text class="name" y="11">{camel_name(camel)}</text>
      </g>
    </g>
    <g class="wish" transform="translate(-72 -232)">
      <path
        class="bubble"
        d="M-30 -25 h60 a16 16 0 0 1 16 16 v18 a16 16 0 0 1 -16 16 h-26 l-12 12 l-3 -12 h-19 a16 16 0 0 1 -16 -16 v-18 a16 16 0 0 1 16 -16Z"
      />
      if is_thirsty {
        <path class="drop" d="M-24 -15 q10 14 10 19 a10 10 0 0 1 -20 0 q0 -5 10 -19Z"/>
        <text class="ration" x="13" y="12">"{ration}"</text>
      } else {
        <path class="heart" d="M0 16 C-30 -4 -12 -24 0 -8 C12 -24 30 -4 0 16Z"/>
      }
    </g>
  </g>
}

view Head(is_thirsty: Bool) {
  <g class="head">
    <path
      class="coat"
      d="M-30 -122 C-56 -106 -62 -124 -60 -168 L-84 -162 C-92 -108 -76 -74 -30 -82Z"
    />
    <path class="ear" d="M-68 -178 q4 -16 14 -13 q1 11 -8 18Z"/>
    <ellipse class="muzzle jaw" cx="-96" cy="-158" rx="15" ry="6"/>
    <path class="coat" d="M-60 -168 C-60 -188 -84 -188 -94 -180 L-96 -157 Q-62 -148 -60 -168Z"/>
    <ellipse class="muzzle" cx="-99" cy="-169" rx="16" ry="11.5"/>
    <path class="halter" d="M-89 -182 q5 13 0 26 M-87 -163 l26 1"/>
    <path class="feature" d="M-108 -173 l5 -1"/>
    if is_thirsty {
      <circle class="eye" cx="-77" cy="-173" r="3"/>
      <path class="feature" d="M-82 -176 h10"/>
    } else {
      <path class="feature" d="M-82 -174 q5 5 10 0"/>
    }
  </g>
}
