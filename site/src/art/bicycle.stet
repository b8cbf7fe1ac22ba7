// A haulier's roadster, with a doubled top tube and a long welded rack.
import math { tau }
import ./crayon { at }

const spokes: Text = List
  .filled_by(16, spoke => {
    angle = tau * F64(spoke) / 16.0
    "M0 0L{at(45.0 * angle.cos(), 45.0 * angle.sin()).coordinates()}"
  })
  .join("")

const frame =
  "M-68 -50L0 -42L-25 -128ZM-24 -124H64M-20 -112H67M0 -42L69 -106M62 -132L78 -76Q83 -56 95 -50"

pub view Bicycle() {
  <g fill="none" stroke="#33261c">
    <Wheel x={-68}/>
    <Wheel x={95}/>
    <path d="M-124 -42A56 56 0 0 1 -20 -80M42 -68A56 56 0 0 1 128 -95" stroke-width="4"/>
    <path d="M-124 -44l-7 24h13Z" fill="#f5c033" stroke-width="1.5"/>
    <path d="M-162 -118v8H-22M-150 -110L-68 -50L-100 -110" stroke-width="4.5"/>
    <path d={frame} stroke-width="7.5"/>
    <path class="paint" d={frame} stroke-width="4.5"/>
    <path d="M-68 -55L0 -54M-68 -45L0 -30" stroke-width="1.5"/>
    <circle cy="-42" r="12" fill="#c9c5b8" stroke-width="2"/>
    <path
      d="M-22 -38L22 -47M-30 -38h16M15 -47h16M62 -132L58 -148Q72 -156 38 -154"
      stroke-width="4.5"
    />
    <path d="M-44 -139q14 -4 34 1q-14 8 -32 6Z" fill="#5a3a22" stroke-width="2"/>
    <path d="M70 -124q4 -8 13 -7v14q-9 1 -13 -7Z" fill="#ffe596" stroke-width="2"/>
  </g>
}

view Wheel(x: Int) {
  <g transform="translate({x} -50)">
    <circle r="47" stroke-width="7"/>
    <circle r="43" stroke="#e4dfd0" stroke-width="2"/>
    <g class="wheel">
      <path d={spokes} stroke-width="0.9"/>
      <path d="M26 -4v8" stroke="#f5c033" stroke-width="5"/>
    </g>
  </g>
}
