// A haulier with their bicycle and its load, facing right.
import ../people { Person }
import ./bananas { Layer, Tower }
import ./bicycle { Bicycle }
import ./crayon { at, taper }
import ./portrait { Head }
import ./pose { Limb, Pose }

pub view Haulier(
  person: Person,
  pose: Pose,
  load: List<Layer>,
  has_tags: Bool = true,
  load_scale: F64 = 1.0,
) {
  live body = pose.skeleton()

  <g class={pose.name} data-person={person.name}>
    <ellipse cx="5" cy="4" rx="150" ry="9" fill="#33261c" opacity="0.18"/>
    // In the saddle, one leg is behind the bicycle. On foot, both are in front of it.
    if pose == :towed { <Leg leg={@body.far_leg} class="far"/> }
    <Bicycle/>
    <g transform="translate(-108 -112) scale({load_scale}) skewX(-2)">
      <Tower layers={load} has_tags={has_tags}/>
    </g>
    if pose != :towed { <Leg leg={@body.far_leg} class="far"/> }
    <Arm arm={@body.far_arm}/>
    <Leg leg={@body.near_leg} class="near"/>
    <g transform="translate({@body.hip.coordinates()}) rotate({@body.lean})">
      <Trunk person={person} lean={@body.lean}/>
    </g>
    <Arm arm={@body.near_arm} is_open={pose == :waving}/>
  </g>
}

// The origin is at the hip. The head stays level however the back leans, with its eyes on the road.
view Trunk(person: Person, lean: Int) {
  <path class="skin" d="M-6 -92h11l1 20h-13Z"/>
  <path
    class="shirt"
    d="M-8 -77L0 -67L7 -77Q20 -74 21 -64Q20 -44 16 -28L20 4Q0 12 -21 4L-16 -28Q-21 -46 -21 -64Q-20 -74 -8 -77Z"
  />
  if person is :esperance | :claudine { <Print/> } else { <Collar/> }
  <g transform="translate(0 -82) rotate({-lean}) translate(0 -17) scale(1.08)">
    <Head person={person}/>
  </g>
}

// A wax-print blouse, with a cloth tied at the waist.
view Print() {
  for spot, (x, y) in [(-10, -58), (11, -58), (0, -47), (-10, -35), (10, -35)] key spot {
    <circle class="print" cx={x} cy={y} r="3.6"/>
  }
  <path class="trim" d="M-17 -22Q0 -17 17 -22L22 6Q2 18 -23 14Z"/>
  <path class="zigzag" d="M-17 -4l6 -7l5 9l6 -9l5 8l6 -9l5 6M-18 8l6 -7l6 8l6 -8l6 6l5 -8l6 4"/>
}

view Collar() {
  <path class="collar" d="M-8 -78L0 -67L-7 -63L-12 -74ZM7 -78L0 -67L7 -63L11 -74Z"/>
  <path class="seam" d="M0 -66V6M6 -54h9v10h-9Z"/>
  <path class="buttons" d="M-3 -56V0"/>
}

view Arm(arm: Limb, is_open: Bool = false) {
  live cuff = at(arm.root.x * 0.4 + arm.joint.x * 0.6, arm.root.y * 0.4 + arm.joint.y * 0.6)

  <path
    class="skin"
    d={taper(arm.root, arm.joint, 6.5, 5.2) + taper(arm.joint, arm.end, 5.2, 3.6)}
  />
  <path class="shirt" d={taper(arm.root, @cuff, 7.8, 7.0)}/>
  <g transform="translate({arm.end.coordinates()})">
    if is_open {
      <path class="skin" d="M-3.5 2Q-7 -6 -6 -15Q-1 -20 4 -16L4.5 -7L9 -10Q11 -8 3.5 2Z"/>
      <path class="seam" d="M-3.3 -16v6M-0.8 -17v7M1.7 -17v7"/>
    } else {
      <rect class="skin" x="-5" y="-5" width="12" height="10" rx="4.5"/>
      <path class="seam" d="M2 -1.6h4M2 1.6h4"/>
    }
  </g>
}

view Leg(leg: Limb, ...g) {
  <g ...>
    <path
      class="shoe"
      transform="translate({leg.end.coordinates()})"
      d="M-6 -2H5Q8 3 17 5Q21 7 20 10H-7Z"
    />
    <path
      class="trousers"
      d={
        taper(leg.root, leg.joint, 12.0, 8.5)
          + taper(leg.joint, at(leg.end.x, leg.end.y - 4.0), 8.5, 6.0)
      }
    />
  </g>
}

pub view Portrait(person: Person) {
  <svg viewBox="-38 -148 76 92" aria-hidden="true">
    <g data-person={person.name}>
      <path class="shirt" d="M-29 -50Q-29 -74 -10 -76H10Q29 -74 29 -50Z"/>
      <Trunk person={person} lean={0}/>
    </g>
  </svg>
}
