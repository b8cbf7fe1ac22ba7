// The hill and its road, which slide past while the lorry stays in the middle of the picture.
import ../rules/road { Grade, place_name, slope_count }
import ./crayon { Coloured }
import ./scenery { BananaPlant, Cloud, Eucalyptus, House, Range, Signpost, Sun }

// The distance from one village to the next.
const stretch = 1800
const ridge = "M-500 -170C-150 -170 50 -560 450 -560S950 -170 1301 -170"

table tilt(grade: Grade) -> Int {
  :gentle => -5
  :steady => -8
  :steep  => -12
}

// `progress` counts villages, so that 2.5 is halfway up the third slope. Each thing that moves
// follows it by a CSS transition. The children stand on the road.
pub view Hill(progress: F64, grade: Grade, label: Str, children: view()) {
  live stop = progress.to_int_clamped(0, slope_count)

  <svg
    viewBox="0 0 1140 790"
    preserveAspectRatio="xMidYMax meet"
    role="img"
    aria-label={label}
    style.--progress={progress}
  >
    <Distance/>
    <g transform="translate(610 650)">
      <g class="moving" style.rotate="{tilt(grade)}deg">
        <g class="moving" style.translate="{-progress * F64(stretch)}px">
          for village in @stop - 1..=@stop + 1 {
            <g transform="translate({village * stretch})">
              <Hillside/>
            </g>
          }
          for village in @stop - 1..=@stop + 1 {
            <g transform="translate({village * stretch})"><Roadside village={village}/></g>
          }
        </g>
        children()
      </g>
    </g>
  </svg>
}

// Lake Tanganyika and the clouds both sink as the lorry climbs.
view Distance() {
  <Coloured d="M-1500 -1500H2700V900H-1500Z" fill="#c4e5f0"/>
  <Sun x={590} y={66} size={0.72}/>
  <g class="moving lowlands">
    <Range y={350} width={330} height={60} fill="#a3b9d9"/>
    <Coloured d="M-1500 365H2700V900H-1500Z" fill="#72bbdf"/>
    <path d="M30 392h60M150 410h80M290 386h50M-80 412h70" stroke="#fffaec" stroke-width="3"/>
    <Range y={480} width={290} height={50} fill="#8fc59a"/>
    <Range y={560} width={420} height={70} fill="#66ad74"/>
  </g>
  <g class="moving clouds">
    <Cloud x={110} y={250}/>
    <Cloud x={340} y={215} size={0.7}/>
    <Cloud x={860} y={50} size={0.8}/>
    <Cloud x={240} y={10} size={1.1}/>
    <Cloud x={-110} y={220} size={1.2}/>
  </g>
}

// Tea grows in rows along the contours, with a village near the top.
view Hillside() {
  <Coloured d="{ridge}V0H-500Z" fill="#8ac655"/>
  <g transform="scale(1 0.74)"><Coloured d="{ridge}V0H-500Z" fill="#63b04c"/></g>
  <path d={ridge} fill="none" stroke="#3d7d3a" stroke-width="4"/>
  for row in 0..6 {
    <path class="tea" d={ridge} transform="scale(1 {0.7 - F64(row) * 0.08})"/>
  }
  <Eucalyptus x={120} y={-452} size={0.8}/>
  <Eucalyptus x={172} y={-486}/>
  <Eucalyptus x={700} y={-506}/>
  <Eucalyptus x={760} y={-468} size={0.8}/>
  <House x={270} y={-462} wall="#fff1cf" size={0.9}/>
  <House x={400} y={-500} wall="#e8a86a" size={0.8}/>
  <House x={500} y={-430} wall="#fff1cf"/>
  <BananaPlant x={405} y={-420} size={0.45}/>
  <BananaPlant x={590} y={-440} size={0.5}/>
  for plant, x in [590, 700, 810] key plant {
    <BananaPlant x={x} y={-104} size={1.0 + F64(plant % 2) * 0.3}/>
  }
}

view Roadside(village: Int) {
  <Coloured d="M-500 -104Q-50 -116 400 -104T1301 -104V80H-500Z" fill="#dc9660" shade={:warm}/>
  <path
    d="M-440 -20h90M-220 22h130M120 14h60M420 20h120M640 -50h140M860 4h90M1060 -64h110"
    stroke="#b56c3c"
    stroke-width="4"
  />
  <Coloured d="M-500 44Q-50 58 400 44T1301 44V700H-500Z" fill="#4b9c47"/>
  for tuft in 0..15 {
    <g transform="translate({tuft * 120 - 450} {84 + tuft * 37 % 80})">
      <path d="M0 0l-9 -16M0 0v-22M0 0l10 -15" stroke="#2a6a35" stroke-width="3"/>
      if tuft % 2 == 0 { <circle cy="-25" r="5" fill="#ffd84d"/> }
    </g>
  }
  <BananaPlant x={500} y={250} size={1.1}/>
  <BananaPlant x={1020} y={260} size={1.2}/>
  if 0 <= village <= slope_count { <Signpost x={280} y={150} name={place_name(village)}/> }
}
