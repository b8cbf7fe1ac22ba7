// The great drawing at the finish, of both riders above the clouds.
import ../people { Person }
import ../rules/cards { Bunch }
import ./bananas { Layer }
import ./crayon { Coloured }
import ./haulier { Haulier }
import ./market { Stall }
import ./scenery { BananaPlant, Cloud, Sun }

// The tower is the load as it was carried, and the ribbon gives its kilos once the wagers are paid.
pub data Finisher { person: Person, load: List<Bunch>, kilos: Int, is_winner: Bool }

pub view Mural(you: Finisher, rival: Finisher) {
  <svg
    viewBox="-680 0 1360 1080"
    preserveAspectRatio="xMidYMax meet"
    role="img"
    aria-label="{you.person.called} and {rival.person.called} stand with their towering loads, above the clouds."
  >
    <Sunrise/>
    <Coloured d="M-1700 800Q-1150 380 -860 610Q-740 540 -480 800Z" fill="#8fb3c9"/>
    <Coloured d="M520 800Q800 440 980 600Q1250 420 1800 800Z" fill="#8fbfae"/>
    <CloudBank y={760} size={1.5} shift={0}/>
    <CloudBank y={850} size={1.9} shift={120}/>
    <Coloured
      d="M-1250 1200Q-1050 880 -700 858Q0 790 700 858Q1050 880 1250 1200Z"
      fill="#86c455"
      edge="#3d7d3a"
    />
    <Coloured
      d="M-690 950Q-660 880 0 872Q660 880 690 950Q640 1010 230 1020L330 1200H-330L-230 1020Q-640 1010 -690 950Z"
      fill="#e2a56e"
      shade={:warm}
    />
    <BananaPlant x={-1020} y={990} size={1.5}/>
    <BananaPlant x={1020} y={990} size={1.5}/>
    <Stall x={-810} y={925} cloth="#d4452a"/>
    <Stall x={810} y={925} cloth="#2d9c92"/>
    for side in [-1, 1] {
      for puff in 0..5 {
        <Cloud x={side * (800 + puff * 290)} y={1110 - puff % 2 * 24} size={2.1}/>
      }
    }
    <Figure finisher={you} facing={1}/>
    <Figure finisher={rival} facing={-1}/>
  </svg>
}

view Sunrise() {
  <Coloured d="M-2600 -2600H2600V1100H-2600Z" fill="#ffe3a6" shade={:warm}/>
  <g transform="translate(0 640)">
    <g class="sunrise">
      for ray in 0..20 {
        <path d="M0 0L3000 -230V230Z" fill="#fff8dd" opacity="0.6" transform="rotate({ray * 18})"/>
      }
      <Sun x={0} y={0} size={3.3}/>
    </g>
  </g>
  for bird, (x, y) in [(-850, 260), (-770, 320), (-890, 370), (760, 180), (850, 240)] key bird {
    <path d="M{x} {y}q16 -18 28 2q14 -22 32 -8" fill="none" stroke="#6e5c48" stroke-width="4"/>
  }
}

view CloudBank(y: Int, size: F64, shift: Int) {
  <rect x="-2600" y={y - 20} width="5200" height="400" fill="#eef5f8"/>
  for puff in -8..8 {
    <Cloud x={puff * 270 + shift} y={y + (puff * 17).floor_mod(40)} size={size}/>
  }
}

view Figure(finisher: Finisher, facing: Int) {
  <g class="figure" transform="translate({facing * -300} 950)">
    <g transform="scale({facing * 2} 2)">
      <Haulier
        person={finisher.person}
        pose={if finisher.is_winner { :waving } else { :standing }}
        load={finisher.load.sorted().reversed().map(bunch => Layer.bare(bunch))}
        has_tags={false}
      />
    </g>
    <g class="ribbon" class.yours={facing == 1} transform="translate({facing * -50} 76)">
      <path d="M-230 -36Q0 -22 230 -36L208 0L230 34Q0 48 -230 34L-208 0Z"/>
      <text y="18">"{finisher.person.called}, {finisher.kilos} kg"</text>
    </g>
  </g>
}
