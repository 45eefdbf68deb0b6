// The town's animals. Each stands at the origin and faces right.
import ./paint { blue, cream, earth, gold, ink, orange, red, stone, white, wood }

pub view Gull() {
  <path d="M-4-20V0h7M7-20V0h7" stroke={orange} stroke-width="3"/>
  <path d="M24-64l19 5-2 4-17 0Z" fill={gold}/>
  <path d="M-40-40Q-10-46 2-48 0-72 15-72 28-72 26-50 30-16 0-17-22-18-40-40Z" fill={white}/>
  <path d="M-44-44Q-10-52 10-42 6-20-22-30Z" fill={stone}/>
  <path d="M-44-44l15-2 3 14Z" fill={ink}/>
  <path d="M18-62v1M13-67l9 3" stroke-width="2.6"/>
}

pub view Magpie() {
  <path d="M-2-18V0h6M8-18V0h6"/>
  <path d="M-14-36-50-54-48-42-14-24Z" fill={blue}/>
  <path d="M-20-32Q-6-46 4-48 4-66 17-65 24-65 27-59l13 4-13 4Q30-16 2-16-12-16-20-32Z" fill={ink}/>
  <path d="M-6-20Q14-24 20-40 28-16 2-16ZM-8-36q10-10 18-6-4 10-18 6Z" fill={white}/>
  <circle cx="19" cy="-57" r="2.4" stroke={white} stroke-width="1.6"/>
}

pub view Hen() {
  <path d="M-5-16V0h7M7-16V0h7" stroke={orange} stroke-width="3"/>
  <path d="M10-64q-4-12 4-9 3-9 7-1 8-3 4 9ZM25-52q8 10-1 11Z" fill={red}/>
  <path d="M26-60l11 4-11 5Z" fill={gold}/>
  <path
    d="M-36-60q10-2 14 6l3-6Q-10-40 4-46 4-67 17-67 29-66 27-46 32-12 0-12-34-12-36-60Z"
    fill={wood}
  />
  <path d="M-18-36Q-8-16 12-32-2-42-18-36Z" fill={cream}/>
  <path d="M19-58v1" stroke-width="3"/>
}

pub view Cat() {
  <path d="M-16-2C-46-2-42-30-34-42l7 4C-34-24-32-10-16-11Z" fill={orange}/>
  <path d="M-20 0Q-26-36 2-46L20-42Q24-20 21 0Z" fill={orange}/>
  <path d="M6-40Q2-20 13-14 22-24 19-40Z" fill={white} stroke="none"/>
  <path d="M-6-58-6-78 6-68h12l11-10 1 20Q32-38 12-38-8-38-6-58Z" fill={orange}/>
  <path d="M3-57q3 3 7 0M18-57q3 3 7 0M12-50h4l-2 3ZM26-49l11-2M26-46l10 3M0-48l-11-1M10-12V0"/>
  <path d="M-17-24l9 3M-19-14l9 2M-11-34l7 4" stroke={earth}/>
}

pub view Dog() {
  <path d="M-28-32q-10-8-7-20 8 6 13 16H12L20-20V0H11L8-14H-16L-20 0h-9Z" fill={white}/>
  <path d="M-16-36q2 16 18 0Z" fill={wood}/>
  <path d="M4-46Q4-62 20-60 27-59 29-52l13 3q2 15-16 16Q4-30 4-46Z" fill={white}/>
  <path d="M14-60Q-2-64-1-42 12-42 14-60Z" fill={wood}/>
  <path d="M6-33l13 4" stroke={red} stroke-width="4"/>
  <path d="M22-51v1M41-48h1" stroke-width="4"/>
  <path d="M27-40q5 3 11 0"/>
}

pub view Mackerel() {
  <path d="M-28-42-46-57-41-42-46-27ZM-8-55l8-11 12 10Z" fill={blue}/>
  <path d="M-32-42Q10-72 42-42 10-14-32-42Z" fill={white}/>
  <path d="M-32-42Q10-72 42-42Z" fill={blue}/>
  <path d="M-14-50l3 6M-5-54l3 9M4-55l3 10M19-54q-6 12 0 22M4-38l-9 5"/>
  <circle cx="28" cy="-45" r="4" fill={white}/>
  <path d="M29-45h0.1" stroke-width="3"/>
}

pub view Crab() {
  <path
    d="M-18-16l-14 4-3 12M-14-11l-9 4-1 7M18-16l14 4 3 12M14-11l9 4 1 7M-20-24l-11-12M20-24l11-12M-7-32v-9M7-32v-9"
    stroke-width="3"
  />
  <ellipse cy="-21" rx="24" ry="14" fill={red}/>
  <path
    d="M30-34q-14-10-3-22l5 11 7-10q8 16-9 21ZM-30-34q14-10 3-22l-5 11-7-10q-8 16 9 21Z"
    fill={red}
  />
  <circle cx="-7" cy="-43" r="5" fill={white}/>
  <circle cx="7" cy="-43" r="5" fill={white}/>
  <path d="M-6-43h0.5M8-43h0.5M-6-20q6 6 12 0" stroke-width="2.6"/>
}
