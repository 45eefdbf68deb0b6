// What's behind the figures in a panel of the comic strip.
import ../seasons { Season }
import ./paint { cream, gold, navy, pink, red, sand, sea, sky, stone, white, wood }
import ./weather { Palette, palette_of }

pub const width = 240
pub const height = 190
pub const deck_y = 160

pub type Setting = underwater | pier | shore | quay | fields | rooftops | shop | parlor | night

// The season only shows out of doors, and above the water.
pub view Backdrop(setting: Setting, season: Season?) {
  colors = palette_of(season)

  <g stroke="none">
    match setting {
      :underwater => <Underwater/>
      :pier => <Pier colors={colors}/>
      :shore => <Seaside colors={colors} ground={colors.sand}/>
      :quay => <Seaside colors={colors} ground={stone}/>
      :fields => <Fields colors={colors}/>
      :rooftops => <Rooftops colors={colors}/>
      :shop => <Shop/>
      :parlor => <Room wall="#f5d9cf" outside={sky}/>
      :night => <Room wall="#8089b8" outside={navy}/>
    }
  </g>
}

view Sky(colors: Palette) {
  <rect width={width} height={height} fill={colors.sky}/>
  <path d="M14 42q4-16 20-12 11-16 27-2 18-2 18 14Z" fill={white}/>
}

view Underwater() {
  <rect width={width} height={height} fill={sea}/>
  <path d="M40 0h26L20 190H-20ZM120 0h18L110 190H76Z" fill={white} opacity="0.15"/>
  <path d="M0 166q60-14 120-2t120-4v30H0Z" fill={sand}/>
  for (x, y, radius) in [(24, 60, 4), (34, 38, 6), (22, 18, 3), (222, 84, 4)] key y {
    <circle cx={x} cy={y} r={radius} stroke={white} stroke-width="1.5"/>
  }
}

view Seaside(colors: Palette, ground: Literal) {
  <Sky colors={colors}/>
  <path d="M0 104H240v86H0Z" fill={colors.sea}/>
  <path d="M118 102V84l12 18ZM115 102V90l-8 12Z" fill={white}/>
  <path d="M-4 152q60-8 124 0t124-2v44H-4Z" fill={ground} stroke={white} stroke-width="4"/>
}

view Pier(colors: Palette) {
  <Sky colors={colors}/>
  <path d="M0 96H240v94H0Z" fill={colors.sea}/>
  <path d="M112 112q6 6 12 0 6 6 12 0M112 176q6 6 12 0 6 6 12 0" stroke={white}/>
  <path d="M-4 {deck_y}H96v9H84v25h-9v-25H24v25h-9v-25H-4Z" fill={wood} stroke={paint.ink}/>
}

view Fields(colors: Palette) {
  <Sky colors={colors}/>
  <path d="M0 110q70-36 140-6t100-10v96H0Z" fill={colors.hills}/>
  <path d="M0 140q120-26 240 0v50H0Z" fill={colors.grass}/>
  <path
    d="M98 134v-18M112 133v-18M126 133v-18M140 134v-18M92 122h54"
    stroke={white}
    stroke-width="3"
  />
}

view Rooftops(colors: Palette) {
  <Sky colors={colors}/>
  <path
    d="M0 140l24-20 24 20 26-26 26 26h10V104l10-34 10 34v36h16l24-22 24 22 24-18 22 18v50H0Z"
    fill="#a9c6d6"
  />
  <path d="M0 170H240v20H0Z" fill="#b5695a"/>
}

view Shop() {
  <rect width={width} height={height} fill={cream}/>
  <path d="M0 128H240v36H0Z" fill="#b7d2c4"/>
  <path d="M0 162H240v28H0ZM0 46H74v5H0Z" fill={wood}/>
  <path d="M8 46V26h14v20ZM50 46V22h12v24Z" fill={pink}/>
  <path d="M28 46V31h16v15Z" fill={sea}/>
}

view Room(wall: Literal, outside: Literal) {
  <rect width={width} height={height} fill={wall}/>
  for x in 10..240 by 24 {
    <path d="M{x} 0h8v162h-8Z" fill={white} opacity="0.2"/>
  }
  <path d="M0 162H240v28H0Z" fill={wood}/>
  <ellipse cx="120" cy="177" rx="96" ry="9" fill={red} opacity="0.6"/>
  <path d="M16 12h48v42H16Z" fill={outside}/>
  <circle cx="52" cy="23" r="6" fill={gold}/>
  <path d="M16 12h48v42H16ZM40 12v42M16 33h48" stroke={white} stroke-width="3"/>
}
