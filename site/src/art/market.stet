// The summit market.

pub view Stall(x: Int, y: Int, cloth: Literal) {
  <g transform="translate({x} {y})" stroke="#4a3323" stroke-width="3">
    <path d="M-110 0V-330M110 0V-330" stroke="#6b4a2b" stroke-width="8"/>
    <Bunting/>
    <Trader cloth={cloth}/>
    for stripe in 0..6 {
      <path
        d="M{stripe * 36 - 108} -256h36L{stripe * 46 - 92} -204q-23 26 -46 0Z"
        fill={if stripe % 2 == 0 { cloth } else { "#fff6dc" }}
      />
    }
    <path d="M-122 -70H122V-14H-122Z" fill="#c99a5b"/>
    <path d="M-122 -52H122M-122 -33H122" stroke-width="1.5"/>
    <Pile x={-72} colour="#e0482c"/>
    <Pile x={72} colour="#f5a531"/>
  </g>
}

// The flags are in Burundi's colours.
view Bunting() {
  <path d="M-110 -326Q0 -286 110 -326" fill="none" stroke-width="2"/>
  for flag in 0..7 {
    offset = flag * 30 - 90
    <path
      d="M{offset - 12} {-306 - offset * offset / 600}h24l-12 28Z"
      fill={flag_colour(flag % 3)}
      stroke-width="2"
    />
  }
}

table flag_colour(place: Int) -> Literal {
  0    => "#ce1126"
  1    => "#fffdf5"
  else => "#1eb53a"
}

view Trader(cloth: Literal) {
  <g stroke-width="2.5">
    <path d="M-6 -134h12v18h-12Z" fill="#7a482b"/>
    <path d="M-34 -66Q-36 -118 -8 -121q8 8 16 0Q36 -118 34 -66Z" fill="#f7c536"/>
    <path d="M-27 -111L-13 -120L34 -78V-66H14Z" fill={cloth}/>
    <ellipse cy="-144" rx="14" ry="17" fill="#7a482b"/>
    <path d="M-15 -148Q-22 -176 0 -174Q22 -176 15 -148Q0 -158 -15 -148Z" fill={cloth}/>
    <path d="M-6 -145h1M5 -145h1M-4 -136q4 3 8 0" fill="none" stroke="#24150c" stroke-width="2"/>
  </g>
}

view Pile(x: Int, colour: Literal) {
  for row in 0..3 {
    for fruit in 0..4 - row {
      <circle
        cx={x + fruit * 18 + row * 9 - 27}
        cy={-80 - row * 15}
        r="9.5"
        fill={colour}
        stroke-width="2"
      />
    }
  }
}
