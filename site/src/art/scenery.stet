// The small things that stand about on the hill. Each has its foot at (x, y).
import ./crayon { Coloured }

pub view BananaPlant(x: Int, y: Int, size: F64 = 1.0) {
  <g transform="translate({x} {y}) scale({size})">
    <path d="M-8 0Q-6 -50 -3 -90H4Q5 -50 9 0Z" fill="#b5b562" stroke="#4a5526" stroke-width="2"/>
    for leaf, angle in [-78, -62, -38, -24, 4, 16] key leaf {
      <use
        href="#leaf"
        transform="translate(0 -86) scale({1 - leaf % 2 * 2} 1) rotate({angle})"
        fill="hsl({98 + leaf * 5} 46% {52 - leaf * 3}%)"
      />
    }
  </g>
}

pub view Eucalyptus(x: Int, y: Int, size: F64 = 1.0) {
  <g transform="translate({x} {y}) scale({size})" stroke="#24503c" stroke-width="2.5">
    <path
      d="M-4 -34Q-34 -38 -22 -62Q-32 -84 -12 -92Q0 -122 13 -92Q32 -84 22 -62Q34 -38 4 -34Z"
      fill="#3f8563"
    />
    <path d="M0 4V-76M0 -44l-11 -12M0 -56l10 -12" fill="none" stroke="#54432f" stroke-width="3.5"/>
  </g>
}

pub view House(x: Int, y: Int, wall: Literal, size: F64 = 1.0) {
  <g transform="translate({x} {y}) scale({size}) rotate(6)" stroke="#4a3323" stroke-width="2.5">
    <path d="M-42 0L-41 -42H42L43 0Z" fill={wall}/>
    <path d="M-53 -40L-30 -70L31 -71L54 -40Z" fill="#c65d35"/>
    <path d="M-32 -43l12 -24M-11 -43l4 -24M11 -43l-4 -24M32 -43l-12 -24" stroke="#8e3b20"/>
    <path d="M-8 0V-28H9V0Z" fill="#2d9c92"/>
    <path d="M-32 -29h14v13h-14ZM19 -29h14v13h-14Z" fill="#d8f0f2"/>
  </g>
}

pub view Cloud(x: Int, y: Int, size: F64 = 1.0) {
  <g transform="translate({x} {y}) scale({size})" stroke="#a9c6dd" stroke-width={2.5 / size}>
    <path
      d="M-92 0Q-118 -4 -108 -22Q-100 -38 -76 -32Q-76 -62 -40 -56Q-24 -88 12 -74Q36 -68 38 -48Q72 -60 78 -30Q108 -32 110 -12Q108 2 84 2Q0 10 -92 0Z"
      fill="#fffdf5"
    />
    <path
      d="M-76 -32q14 2 18 12M38 -48q-12 4 -14 16M-50 -4l12 -10l-2 11l13 -11l-2 12l13 -12l-2 12l13 -12l-2 12l13 -11"
      fill="none"
      opacity="0.6"
    />
  </g>
}

pub view Sun(x: Int, y: Int, size: F64 = 1.0) {
  <g transform="translate({x} {y}) scale({size})" stroke="#f2a827" stroke-width={5.0 / size.sqrt()}>
    for ray in 0..20 {
      <path d="M56 0q8 -3 {14 + ray % 2 * 12} 0" fill="none" transform="rotate({ray * 18})"/>
    }
    <circle r="45" fill="#ffd84d"/>
    <path
      d="M-3 2q8 -10 13 2q0 16 -17 12q-18 -10 -8 -28q18 -18 36 0q14 24 -8 40q-26 12 -42 -12"
      fill="none"
      opacity="0.3"
    />
  </g>
}

// A row of round hills, far wider than any screen, whose valleys are at height y.
pub view Range(y: Int, width: Int, height: Int, fill: Literal) {
  live humps =
    List.filled_by(5000 / width, hump => "q{width / 2} {-height * (2 + hump % 3) / 2} {width} 0")

  <Coloured d="M-1830 {y}{@humps.join("")}V1600H-1830Z" fill={fill}/>
}

pub view Signpost(x: Int, y: Int, name: Str) {
  <g transform="translate({x} {y}) rotate(5)" stroke="#33261c" stroke-width="3">
    <path d="M-62 0V-50M62 0V-50" stroke="#6b4a2b" stroke-width="9"/>
    <path d="M-104 -88L103 -91L105 -36L-102 -34Z" fill="#fffaec"/>
    <text y="-52" font-size="32" fill="#33261c">{name}</text>
  </g>
}
