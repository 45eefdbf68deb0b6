// Little Ebbing seen from the bay, without its inhabitants.
import ../seasons { Season }
import ./paint {
  blue, cream, earth, gold, green, navy, orange, pink, plum, red, sand, sky, stone, white, wood,
}
import ./weather { Palette, Weather, palette_of }

pub const width = 1000
pub const height = 570

pub view Scenery(season: Season?) {
  colors = palette_of(season)

  <Land colors={colors}/>
  <Church/>
  <Lighthouse/>
  for (x, y) in [(298, 158), (655, 128), (22, 122), (965, 262)] key x {
    <Tree x={x} y={y} leaves={colors.leaves}/>
  }
  <House x={730} y={160} wall={cream} roof={plum}/>
  <House x={62} y={282} wall={stone} roof={navy} sign="PAWN"/>
  <House x={305} y={282} wall={sand} roof={orange} sign="BAKERY"/>
  <House x={490} y={282} wall={white} roof={red}/>
  <House x={662} y={275} wall={pink} roof={navy}/>
  <House x={105} y={392} wall={cream} roof={green} sign="ANCHOR"/>
  <House x={272} y={395} wall={white} roof={blue} sign="FISH"/>
  <Harbor/>
  if season is some(now) {
    <Weather season={now}/>
  }
}

view Land(colors: Palette) {
  <rect width={width} height={height} fill={colors.sky} stroke="none"/>
  <path
    class="clouds"
    d="M380 48q4-18 22-14 12-18 30-2 20-2 20 16ZM600 36q4-14 18-11 10-13 24-1 16-2 16 12ZM170 40q4-14 18-11 10-13 24-1 16-2 16 12Z"
    fill={white}
    stroke="none"
  />
  <path d="M0 96Q200 50 420 92T800 96 1000 110V200H0Z" fill={colors.hills} stroke="none"/>
  <path d="M0 126Q160 92 360 112T700 108 1000 140V440H0Z" fill={colors.grass}/>
  <path
    d="M-10 296Q250 304 500 304T880 270Q930 220 800 182 600 196 400 184T150 180M240 182Q170 240 200 300T205 400M440 304Q420 360 470 400"
    stroke={cream}
    stroke-width="24"
  />
  <path d="M0 378H620V424H0Z" fill="#e3dcc8" stroke="none"/>
  <path d="M585 424Q590 350 700 338T1000 322V520H585Z" fill={colors.sand} stroke="none"/>
  <path d="M0 424H620Q740 420 820 456T1000 478V570H0Z" fill={colors.sea}/>
  <path class="surf" d="M632 432Q740 430 816 464T1000 487" stroke={white} stroke-width="4"/>
  <path d="M0 420H622v12H0Z" fill={stone}/>
  <g class="waves" stroke={white}>
    for (x, y) in [
      (240, 470), (290, 540), (450, 548), (650, 470), (840, 535), (930, 520), (20, 455),
    ]
        key x {
      <path d="M{x} {y}q6 6 12 0 6 6 12 0 6 6 12 0"/>
    }
  </g>
}

view House(x: Int, y: Int, wall: Literal, roof: Literal, sign: Str = "") {
  <g transform="translate({x} {y})">
    <path d="M-38 0v-46h76V0Z" fill={wall}/>
    <path d="M-45-46-32-72H32L45-46Z" fill={roof}/>
    <path d="M-8 0v-22q8-9 16 0V0Z" fill={roof}/>
    <path d="M-30-28h14v16h-14ZM16-28h14v16H16ZM-23-28v16M23-28v16" fill={sky} stroke-width="1.4"/>
    <text class="sign" y="-33">{sign}</text>
  </g>
}

view Tree(x: Int, y: Int, leaves: Literal) {
  <g transform="translate({x} {y})">
    <path d="M-4 0v-24h8V0Z" fill={earth}/>
    <path d="M-16-20C-36-22-32-44-20-44-20-64 18-66 20-44 34-42 34-20 16-20Z" fill={leaves}/>
  </g>
}

view Church() {
  <g transform="translate(112 164)">
    <path d="M0 0v-84h32V0ZM32 0v-42h56V0Z" fill={cream}/>
    <path d="M-4-84 16-128 36-84ZM32-42v-22h48l13 22Z" fill={navy}/>
    <path d="M16-128v-14M11-137h10"/>
    <path d="M8 0v-20q8-12 16 0V0Z" fill={earth}/>
    <path
      d="M44-12v-15q5-9 10 0v15ZM66-12v-15q5-9 10 0v15ZM11-56v-13q5-9 10 0v13Z"
      fill={gold}
      stroke-width="1.4"
    />
  </g>
}

view Lighthouse() {
  <g transform="translate(930 190)">
    <path d="M-18 0-11-70H11L18 0Z" fill={white}/>
    <path d="M-16-16-15-32H15L16-16ZM-13-46-12-60H12L13-46ZM-12-84 0-96 12-84Z" fill={red}/>
    <path d="M-8-70v-14H8v14ZM-15-70h30" fill={gold}/>
  </g>
}

view Harbor() {
  <path d="M517 490v16M563 490v16" stroke-width="5"/>
  <path d="M522 412h36l10 80h-56Z" fill={wood}/>
  <path d="M520 428h40M518 444h44M516 460h48M514 476h52" stroke-width="1"/>
  <path d="M356 486v-46l-34 40h34" fill={white}/>
  <path d="M318 486H446l-16 26h-96Z" fill={red}/>
  <path d="M62 482v-26h18v26Z" fill={gold}/>
  <path d="M46 506v-26h62v26ZM60 492h4M76 492h4M92 492h4" fill={white}/>
  <path d="M26 506H204l-20 32H40Z" fill={navy}/>
}
