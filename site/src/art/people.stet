// The townspeople. Each stands at the origin, faces right, and is about 100 units tall.
import ./paint { blue, cream, earth, gold, green, ink, navy, orange, pink, plum, red, stone, white }

table Skin | color: Literal {
  fair     | "#f8d7bd"
  tan      | "#e0ab7e"
  brown    | "#ad7550"
}

// The children are drawn on top, for hair, hats and aprons.
view Person(coat: Literal, skin: Skin, is_glum: Bool = false, children: view()) {
  <path d="M-7-20V-2h6M7-20V-2h6" stroke-width="5"/>
  <path d="M-14-55Q0-63 14-55L20-18H-20Z" fill={coat}/>
  <path d="M10-55 31-51 30-42 13-43M-14-55-25-34-18-31" fill={coat}/>
  <circle cx="33" cy="-47" r="5" fill={skin.color}/>
  <circle cy="-76" r="18" fill={skin.color}/>
  <path d="M16-78q8 4 1 7" fill={skin.color}/>
  <path d="M1-79v2M11-79v2" stroke-width="3"/>
  <circle cx="-4" cy="-71" r="3.5" fill={red} opacity="0.3" stroke="none"/>
  <path d={if is_glum { "M2-65q4-4 9 0M-3-82l5-3M10-85l5 3" } else { "M2-68q4 4 9 0" }}/>
  children()
}

pub view You(is_glum: Bool) {
  <Person coat={red} skin={:fair} is_glum={is_glum}>
    <path d="M16-87Q8-101-9-96-26-90-22-62H-11Q-8-76-8-85 4-90 16-87Z" fill={ink}/>
    <path d="M-13-60Q0-54 13-60v6Q0-48-9-52l-2 18-8-2Z" fill={cream}/>
  </Person>
}

pub view Mother() {
  <Person coat={plum} skin={:fair}>
    <path d="M-16-88q-12 12-2 22 10-4 10-20Z" fill={stone}/>
    <path d="M-8-98q-18-2-20-16 16 0 20 16" fill={pink}/>
    <path d="M-27-86q6-6 13-7 2-12 14-12t14 12q8 1 13 7Z" fill={plum}/>
    <path class="beads" d="M-10-55Q0-38 10-55" stroke={white}/>
  </Person>
}

pub view Neighbor() {
  <Person coat={pink} skin={:brown}>
    <circle cx="-9" cy="-98" r="8" fill={white}/>
    <path d="M15-87Q4-100-10-93-23-86-17-69-9-74-7-85Z" fill={white}/>
    <circle cx="0" cy="-78" r="5.5" stroke-width="1.3"/>
    <circle cx="12" cy="-78" r="5.5" stroke-width="1.3"/>
    <path d="M-15-56 2-38 14-56Q0-52-15-56Z" fill={green}/>
  </Person>
}

pub view Child() {
  <g transform="scale(0.75)">
    <Person coat={green} skin={:brown}>
      <path d="M-15-44h28M-17-32h34" stroke={white} stroke-width="4"/>
      <path d="M-18-82q2-18 18-17 14 0 17 12l13 3Z" fill={orange}/>
    </Person>
  </g>
}

pub view Skipper() {
  <Person coat={gold} skin={:tan}>
    <path d="M-15-82q-12 16-6 30 10-8 12-30Z" fill={red}/>
    <path d="M-29-77-16-90q3-13 16-13t16 13l9 5q-30-2-54 8Z" fill={gold}/>
    <path d="M3-56v38M7-46h2M7-34h2"/>
  </Person>
}

pub view Fishmonger() {
  <Person coat={white} skin={:fair}>
    <path d="M-9-52H9L14-18H-14Z" fill={navy}/>
    <path d="M-4-49-6-21M4-49 6-21" stroke={white}/>
    <path d="M-24-89h48M-15-89v-12h30v12Z" fill={cream}/>
    <path d="M-13-92h26" stroke={red} stroke-width="3"/>
    <path d="M-1-69q9-8 18 0-9-2-18 0Z" fill={earth}/>
  </Person>
}

pub view Cook() {
  <Person coat={white} skin={:brown}>
    <path d="M-14-88q-12 8-5 20 9-4 11-20Z" fill={ink}/>
    <path d="M-14-88v-8c-12-8 0-18 6-12 4-8 13-8 16 0 8-6 18 5 6 12v8Z" fill={white}/>
    <path d="M-10-59H11L2-48Z" fill={red}/>
    <path d="M-4-40h1M7-40h1M-4-29h1M7-29h1" stroke-width="3"/>
  </Person>
}

pub view Baker() {
  <Person coat={blue} skin={:fair}>
    <path d="M-9-50H9Q26-34 16-18H-14Z" fill={cream}/>
    <path d="M-16-86q-8 32 18 33 13 0 14-14-12 8-22-2l-3-17Z" fill={orange}/>
    <path d="M-17-86q-10-14 14-15 26 0 19 14Z" fill={white}/>
  </Person>
}

pub view Postie() {
  <Person coat={navy} skin={:tan}>
    <path d="M-15-86q-18 4-15 22 16-2 22-21Z" fill={earth}/>
    <path d="M-17-86l-2-13h34l1 10 11 4Z" fill={navy}/>
    <path d="M-15-90h29M10-55-10-32" stroke={red} stroke-width="3"/>
    <path d="M-27-36h24v19h-24Zl12 9 12-9" fill={red}/>
  </Person>
}

pub view Vicar() {
  <Person coat={ink} skin={:tan}>
    <path d="M-20-20-22-6H22L20-20Z" fill={ink}/>
    <path d="M-15-86q-10 8-2 17 8-3 7-15Z" fill={white}/>
    <path d="M-3-55h9M2-45v14M-3-40H7" stroke={white} stroke-width="3"/>
  </Person>
}

pub view Pawnbroker() {
  <Person coat={earth} skin={:fair}>
    <path d="M-7-57H9L11-24 2-20-8-24Z" fill={green}/>
    <path d="M-23-88h46M-15-89c0-22 30-22 30 0Z" fill={ink}/>
    <circle cx="11" cy="-78" r="6" stroke-width="1.4"/>
    <path d="M14-72q6 14-4 26" stroke-width="1"/>
    <path d="M-15-86q-6 10-1 18l7-3v-15Z" fill={stone}/>
  </Person>
}

pub view Sailor() {
  <Person coat={white} skin={:tan}>
    <path d="M-13-49h24M-15-41h29M-16-33h32M-17-25h34" stroke={navy} stroke-width="3"/>
    <path d="M-15-87q-6 8-2 15l8-4v-11Z" fill={ink}/>
    <circle cy="-102" r="4" fill={red}/>
    <path d="M-15-87l-6-9q21-7 42 0l-6 9Z" fill={white}/>
  </Person>
}
