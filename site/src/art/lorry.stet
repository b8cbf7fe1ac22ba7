// The lorry, seen from behind and to one side, so that each rider has a corner of it to hold.
// The origin is on the road, below the nearer rider's pedals.
import ./crayon { Coloured }

const sack_places = [
  (-90, -338), (110, -326), (10, -332), (210, -320), (-30, -374), (170, -362), (70, -370),
]

pub view Lorry(sacks: Int, is_straining: Bool = false) {
  <g stroke="#33261c" stroke-width="3">
    <path d="M-225 -56L100 -8H500L300 -60Z" fill="#33261c" opacity="0.25" stroke="none"/>
    <Tyre x={-135} y={-104}/>
    <path d="M-170 -150L120 -112H400V-88H120L-170 -124Z" fill="#4a4038"/>
    <g class="body" class.straining={is_straining}>
      <Smoke is_thick={is_straining}/>
      <path d="M362 -200V-340l-8 -12" fill="none" stroke-width="9"/>
      <Coloured d="M-220 -338H35L350 -300H95Z" fill="#8b6234" edge="#33261c"/>
      for sack, (x, y) in sack_places[..sacks] key sack { <Sack x={x} y={y}/> }
      <Tailgate/>
      <Side/>
      <Cab/>
    </g>
    <Tyre x={205} y={-62}/>
    <Tyre x={425} y={-62}/>
  </g>
}

view Tailgate() {
  <Coloured d="M-220 -338L95 -300V-112L-220 -150Z" fill="#f0d9a0" shade={:warm} edge="#33261c"/>
  <path
    d="M-220 -291L95 -253M-220 -244L95 -206M-220 -197L95 -159"
    stroke="#b38f52"
    stroke-width="2"
  />
  <path d="M-220 -150L95 -112" stroke="#fffaec" stroke-width="11" stroke-linecap="butt"/>
  <path
    d="M-220 -150L95 -112"
    stroke="#d4452a"
    stroke-width="11"
    stroke-linecap="butt"
    stroke-dasharray="21"
  />

  // These are the two rails that the riders hold.
  <path d="M-218 -346V-146M93 -308V-108" stroke-width="10"/>
  <path d="M-218 -346V-146M93 -308V-108" stroke="#c9c5b8" stroke-width="5"/>
}

// "Bukebuke" is Kirundi for "slowly, slowly".
view Side() {
  <Coloured d="M98 -300H350V-112H98Z" fill="#f4b62f" shade={:warm} edge="#33261c"/>
  <path
    d="M112 -276l16 -12l16 12l16 -12l16 12l16 -12l16 12l16 -12l16 12l16 -12l16 12l16 -12l16 12l16 -12l16 12"
    fill="none"
    stroke="#c8402a"
    stroke-width="5"
  />
  <path d="M112 -146H336M112 -133H336" stroke="#2f7137" stroke-width="5"/>
  <rect x="116" y="-250" width="216" height="80" rx="14" fill="#fff6dc" stroke="#c8402a"/>
  <text class="motto" x="224" y="-199">"Bukebuke"</text>
}

view Cab() {
  <Coloured
    d="M370 -92V-262Q372 -274 386 -274H446Q462 -274 468 -258L488 -196Q500 -192 500 -178V-92Z"
    fill="#2d9c92"
    edge="#33261c"
  />
  <path d="M388 -256H448L467 -198H388Z" fill="#d8f0f2"/>
  <g stroke-width="2">
    <path d="M400 -198q2 -18 18 -18q16 0 20 18Z" fill="#fff6dc"/>
    <ellipse cx="420" cy="-229" rx="11" ry="13" fill="#7a482b"/>
    <path d="M408 -233q2 -14 13 -13q10 0 11 10l8 3Z" fill="#c8402a"/>
  </g>
  <path d="M386 -180h18M370 -150H500" fill="none" stroke="#fff6dc" stroke-width="5"/>
  <path d="M490 -176h12v18h-12Z" fill="#ffe596"/>
  <path d="M484 -104h24v16h-24Z" fill="#c9c5b8"/>
}

view Sack(x: Int, y: Int) {
  <g class="sack" transform="translate({x} {y}) rotate(4)" stroke-width="2.5">
    <path
      d="M-50 -18Q0 -32 48 -18l9 -7l-3 14Q60 4 50 18Q0 24 -50 18Q-60 0 -54 -10l-4 -15Z"
      fill="#d9b77c"
    />
    <path d="M-52 -4Q0 -12 54 -3M-52 4Q0 -4 54 5" fill="none" stroke="#9c4a2c"/>
  </g>
}

view Tyre(x: Int, y: Int) {
  <g transform="translate({x} {y})">
    <g class="wheel">
      <circle r="49" fill="#3a332e"/>
      <circle r="43" fill="none" stroke="#6b6158" stroke-width="5" stroke-dasharray="2 13"/>
      <circle r="25" fill="#ece3cb"/>
      <circle r="15" fill="none" stroke-width="5" stroke-dasharray="0 15.7"/>
      <circle r="6" fill="#c8402a"/>
    </g>
  </g>
}

view Smoke(is_thick: Bool) {
  <g class="smoke" class.thick={is_thick} transform="translate(350 -362)">
    for puff in 0..5 { <circle r="30" style.animation-delay="{puff * -300}ms"/> }
  </g>
  if is_thick {
    <text class="groan" transform="translate(250 -470) rotate(6)">"Grrroooan!"</text>
  }
}
