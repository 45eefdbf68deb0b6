// What each season does to the town: its colors, and what's in the air.
import ../seasons { Season }
import ./paint { gold, grass, green, orange, red, sand, sea, sky, white }

pub table Palette | sky: Literal | hills: Literal | grass: Literal | leaves: Literal | sand: Literal
    | sea: Literal {
  timeless | sky       | "#9fc48d" | grass     | green     | sand      | sea
  blossom  | "#e3f1f8" | "#a9d898" | "#cdeaa8" | "#f6b3cc" | sand      | sea
  heat     | "#8fd3f4" | "#b4c463" | "#e2df7c" | "#3f8a4a" | "#fbdc8a" | "#43bcd0"
  harvest  | "#f6dcc0" | "#c98f52" | "#e0b972" | "#d9662e" | "#ecd3a4" | "#6aa5a8"
  snow     | "#b7c4d8" | "#dbe4ef" | "#f4f8fc" | white     | "#dfe0dc" | "#7396b2"
}

pub table palette_of(season: Season?) -> Palette {
  none    => :timeless
  :spring => :blossom
  :summer => :heat
  :autumn => :harvest
  :winter => :snow
}

pub view Weather(season: Season) {
  <g class="weather" data-season={season.name} stroke="none">
    match season {
      :spring => <Flurry><Blossom/></Flurry>
      :summer => <Sun/>
      :autumn => <Flurry><Leaf/></Flurry>
      :winter => <Flurry><Snowflake/></Flurry>
    }
  </g>
}

// Scatters the children over the map, evenly but not in rows.
view Flurry(children: view()) {
  for i in 0..60 {
    <g transform="translate({i * 383 % 1000} {12 + i * 9}) rotate({i * 47})">children()</g>
  }
}

view Blossom() {
  <path d="M0-4h0.1M4-1h0.1M2.5 3.5h0.1M-2.5 3.5h0.1M-4-1h0.1" stroke="#f29bbd" stroke-width="5.5"/>
  <circle r="2" fill={white}/>
}

view Leaf() {
  <path d="M-8 0Q0-9 9 0 0 9-8 0Z" fill={red}/>
  <path d="M-11 0H5" stroke={orange} stroke-width="1.2"/>
}

view Snowflake() {
  for (color, thickness) in [(paint.blue, 3.5), (white, 2.0)] key color {
    <path d="M0-6V6M-5-3 5 3M5-3-5 3" stroke={color} stroke-width={thickness}/>
  }
}

view Sun() {
  <g transform="translate(528 42)">
    <path
      d="M0-29v-8M21-21l6-6M29 0h9M21 21l6 6M0 29v8M-21 21l-6 6M-29 0h-9M-21-21l-6-6"
      stroke={orange}
      stroke-width="4"
    />
    <circle r="23" fill={gold} stroke={orange}/>
  </g>
}
