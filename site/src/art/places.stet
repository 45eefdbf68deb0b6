// The places where the ring can rest. Each stands on the origin.
import ./paint {
  blue, cream, earth, gold, green, ink, orange, pink, plum, red, sand, stone, white, wood,
}

pub view Seabed() {
  <path
    d="M-26-4q-14-18-2-34t-2-32q18 14 8 34t4 32ZM24-4q-8-14 2-24t2-24q14 14 4 28t0 20Z"
    fill={green}
  />
  <path d="M-44 0q4-20 22-16 8 4 10 16ZM20 0q4-14 14-12t10 12Z" fill={stone}/>
  <path d="M0-4-17-22q2-13 10-11 7-8 14 0 8-2 10 11ZL-7-33M0-4 7-33" fill={pink}/>
  <path d="M-18-8H18Q0 8-18-8Z" fill={pink}/>
}

pub view Beach() {
  <path d="M-12-42v-26l18 6-18 6" fill={red}/>
  <path d="M-36-4v-26h6v5h6v-19h6v5h4v-5h5v5h4v-5h6v19h6v-5h6V-4Z" fill={gold}/>
  <path d="M-17-6v-10q5-8 10 0v10Z" fill={earth}/>
  <path d="M-46 0Q0-16 46 0Z" fill={sand}/>
  <path d="M22-22h20l-3 20H25Z" fill={blue}/>
  <path d="M22-22q10-18 20 0"/>
}

pub view Well() {
  <path d="M-24-30v-38h5v38M19-30v-38h5v38" fill={wood}/>
  <path d="M-19-57h50v8h6M0-57v12"/>
  <path d="M-34-66-20-86H20L34-66Z" fill={red}/>
  <path d="M-28-30H28V0H-28Z" fill={stone}/>
  <path d="M-28-20h56M-28-10h56M-10-30v10M12-30v10M0-20v10M-14-10V0M14-10V0" stroke-width="1"/>
}

pub view Churchyard() {
  <path d="M20-4v-34H10v-9h10v-11h9v11h10v9H29V-4Z" fill={cream}/>
  <path d="M-36-4v-38c0-24 36-24 36 0V-4Z" fill={stone}/>
  <path d="M-26-40h16M-28-31h20M-24-23h12"/>
  <path d="M-46 0Q0-20 46 0Z" fill={green}/>
}

pub view Plots() {
  <path d="M-20-6v-50M-42-44H2" stroke-width="3"/>
  <path d="M-36-49H-4v10h-7l2 17h-22l2-17h-7Z" fill={blue}/>
  <circle cx="-20" cy="-58" r="9" fill={sand}/>
  <path d="M-35-63H-5l-9-3-6-12-6 12Z" fill={earth}/>
  <path d="M-23-58h0.5M-16-58h0.5"/>
  <path d="M-46 0q6-14 20-10 12-6 26 0 12-6 26 0 14-4 20 10Z" fill={earth}/>
  for x in [8, 31] {
    <path
      transform="translate({x} -8)"
      d="M0 0C-16-2-12-20-4-16q4-8 8 0C12-20 16-2 0 0V-11"
      fill={green}
    />
  }
}

pub view Stall() {
  <path d="M-36 0v-70M36 0v-70" stroke-width="3"/>
  <path
    d="M-42-66-34-86H34L42-66q-7 8-14 0-7 8-14 0-7 8-14 0-7 8-14 0-7 8-14 0-7 8-14 0Z"
    fill={white}
  />
  <path
    d="M-23-86h11l-2 20q-7 8-14 0ZM0-86h12l2 20q-7 8-14 0ZM23-86h11l8 20q-7 8-14 0Z"
    fill={plum}
  />
  <path d="M-40-28H40V-6H-40Z" fill={wood}/>
  <path d="M-24-28v-12h-8l4-12h8l4 12h-8" fill={pink}/>
  <path d="M14-28v-6h18v6ZM16-34v-6h14v6Z" fill={blue}/>
}

pub view Chimney() {
  <path d="M-15-48l2-20h10l2 20ZM3-48l2-15h9l2 15Z" fill={orange}/>
  <path d="M-19 0v-42h38V0Z" fill={red}/>
  <path d="M-23-50h46v9h-46Z" fill={stone}/>
  <path d="M-19-28h38M-19-14h38M0-41v13M-8-28v14M9-28v14M0-14V0" stroke={ink} stroke-width="1"/>
}
