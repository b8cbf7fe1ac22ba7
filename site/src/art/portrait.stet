// A haulier's head, turned a little to the right. The origin is between the ears.
import ../people { Person }

pub view Head(person: Person) {
  <g class="head">
    if person == :claudine { <circle class="hair" cx="-11" cy="-21" r="10"/> }
    <path
      class="skin"
      d="M-13 -8Q-13 -19 1 -19Q14 -19 14.5 -6Q16 3 13 10Q10 19 3 19Q-5 18 -10 10Q-13 4 -13 -8Z"
    />
    <path class="skin" d="M-11.5 -2Q-16.5 -5 -16 1Q-15 6.5 -11 6"/>
    <path class="glow" d="M-5 5l3 0.500M11 4.500l1 -0.300M1 -10h7"/>
    <Eye x={-2.0}/>
    <Eye x={9.0}/>
    <path class="feature" d="M-6 -5.500q3.5 -2 7 -0.600M6.5 -6.100q3 -1.4 6 0.4"/>
    <path class="feature fine" d="M5 -1q0.6 3 2.6 5.400q0 2.2 -3 2q-2 0.4 -3 -0.8"/>
    if person == :gerard {
      <path class="beard" d="M-11 6Q-7 13 -3 13.500Q4 17.5 10 13L13.6 8Q12 21 3 21Q-8 19 -11 6Z"/>
    }
    <path class="lip" d="M-0.5 10.600q4.5 0 9 -0.400q-4 5.4 -9 0.400Z"/>
    <path class="feature fine" d="M-1.5 10q5.5 3 11 -0.4"/>
    <Headwear person={person}/>
  </g>
}

view Eye(x: F64) {
  <g transform="translate({x} -1.5)">
    <path d="M-3 0q3 -3 6 0q-3 2.2 -6 0Z" fill="#eadfcb" stroke="none"/>
    <circle cx="0.6" cy="-0.3" r="1.55" fill="#1e130c" stroke="none"/>
    <path class="feature fine" d="M-3.3 0.100q3.3 -3.3 6.5 -0.1"/>
  </g>
}

view Headwear(person: Person) {
  match person {
    :esperance => {
      <path class="trim" d="M-8 -26Q-22 -42 -25 -29Q-32 -22 -15 -18Z"/>
      <path class="trim" d="M-14 -2Q-22 -18 -12 -28Q2 -37 14 -27Q19 -19 15 -9Q2 -16 -14 -2Z"/>
      <path class="fold" d="M-15 -10Q-2 -23 15 -16M-14 -19Q-3 -29 12 -24"/>
      <circle class="earring" cx="-13.5" cy="9" r="3"/>
    }
    :deo => {
      <path class="hair" d="M-14 -12h6l-2 10l-4 -2Z"/>
      <path class="trim" d="M-14.5 -9Q-15 -25 1 -25Q14 -25 15 -12Z"/>
      <path class="trim" d="M0 -11Q16 -17 27 -9Q14 -8 0 -11Z"/>
    }
    :claudine => {
      <path class="hair" d="M-13 -2Q-19 -22 0 -23Q16 -23 15 -8Q10 -15 2 -14Q-8 -13 -13 -2Z"/>
      <path class="band" d="M-14 -10Q-7 -22 9 -20"/>
      <circle class="earring" cx="-13.5" cy="7" r="1.2"/>
    }
    :gerard => {
      <path class="beard" d="M-14 -12h6l-2 10l-4 -2Z"/>
      <path class="trim" d="M-14 -13L-11 -29Q1 -26 12 -30L15 -14Z"/>
      <path class="fold" d="M-12 -18Q1 -16 13 -19"/>
      <path class="trim" d="M-25 -9Q0 -21 26 -13Q2 -7 -25 -9Z"/>
    }
  }
}
