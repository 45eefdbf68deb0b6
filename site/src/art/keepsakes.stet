// An emblem for each habit. Each is centered on the origin, and fits a square of 64 units.
import ../habits { Habit }
import ./animals { Cat }
import ./paint { blue, cream, earth, gold, green, ink, orange, pink, plum, red, sky, white, wood }

pub view Keepsake(habit: Habit) {
  <svg class="ink keepsake" data-habit={habit.name} viewBox="-32 -32 64 64" aria-hidden="true">
    match habit {
      :window => {
        <path d="M-16-19h32v38h-32Z" fill={sky}/>
        <circle cx="4" cy="-6" r="6" fill={gold} stroke="none"/>
        <path d="M-16-19-28-26V26L-16 19ZM16-19 28-26V26L16 19ZM-28 0h12M16 0h12" fill={green}/>
      }
      :letters => {
        <path d="M-26-17h52v35h-52ZL0 4 26-17" fill={white}/>
        <circle cy="4" r="5" fill={red}/>
      }
      :choir => {
        <path d="M-9 16v-34l28-7V10M-9-11l28-7" stroke-width="4"/>
        <circle cx="-16" cy="17" r="8" fill={plum}/>
        <circle cx="12" cy="11" r="8" fill={plum}/>
      }
      :cat => <g transform="translate(2 28) scale(0.72)"><Cat/></g>
      :fish => {
        <ellipse cy="5" rx="29" ry="17" fill={white}/>
        <path d="M-14 3Q6-16 24 3 6 20-14 3L-24-6V12Z" fill={blue}/>
        <path d="M15 1h0.5M9-4q-4 7 0 13"/>
      }
      :buns => {
        <path d="M-16 20C-44 12-24-19 0-19S44 12 16 20Z" fill={wood}/>
        <path d="M-26 0C-20-25 20-25 26 0Q0 18-26 0Z" fill={gold}/>
        <path d="M-12-14Q6-10 13 3M12-14Q-6-10-13 3" stroke={white} stroke-width="3"/>
        <path d="M-17-6h1M17-6h1M0 2h1M-12 14h1M10 14h1" stroke-width="3"/>
      }
      :tea => {
        <path d="M16-2c16-2 12 16-3 14M-8-13q-5-5 0-12M4-13q-5-5 0-12"/>
        <path d="M-20-6h37Q17 19-2 19-20 19-20-6Z" fill={pink}/>
        <path d="M-27 19h51q-25 12-51 0Z" fill={white}/>
      }
      :lunch => {
        <path d="M12-2 24-16" stroke-width="5"/>
        <circle cx="24" cy="-17" r="4" fill={white}/>
        <path d="M-23 14C-28-20 18-20 20 14ZM-6 6C-8-8 12-12 16-6 16 6 0 14-6 6Z" fill={orange}/>
        <path d="M-30 14h60l-8 8h-44Z" fill={white}/>
      }
      :swim => {
        <path
          d="M-14-27h7q7 14 14 0h7q0 14 3 17L14 4l5 22H3L0 17-3 26h-16l5-22-3-14q3-3 3-17Z"
          fill={red}
        />
        <path d="M-13-8h26M-11 1h22M-12 10h24" stroke={white} stroke-width="4"/>
      }
      :quiz => {
        <path d="M-15-18c-18-2-10 20 4 18M15-18c18-2 10 20-4 18"/>
        <path d="M-16-24h32Q16 4 3 7v11H-3V7Q-16 4-16-24Z" fill={gold}/>
        <path d="M-13 18h26v8h-26Z" fill={earth}/>
      }
      :bargains => {
        <path d="M-17-4c-17-6-15 20 0 17M-2-16h4" stroke-width="4"/>
        <path d="M-12 21C-32-4-6-22 13-7l5 7 6-10h6L14 21Z" fill={blue}/>
        <circle cy="5" r="5" fill={white}/>
      }
      :garden => {
        <path d="M8-10 6-29l9 10 8-10-1 12 8 5-18 6Z" fill={green}/>
        <path d="M-25 27Q-14-4 2-15 16-14 17-1 4 16-25 27ZM-7-3l6 5M0 14l-5-4" fill={orange}/>
      }
      :eggs => {
        <path d="M-14 0C-15-34 15-34 14 0Z" fill={white}/>
        <path d="M-16 0h32Q15 15 4 18l8 9h-24l8-9Q-15 15-16 0Z" fill={blue}/>
      }
      :walks => {
        <path d="M-22-22H2L4-2Q26 0 27 16H-22ZM-5-14h7M-4-7h7" fill={wood}/>
        <path d="M-23 16h51v6H-2l-6-3v3h-15Z" fill={ink}/>
      }
      :birds => {
        <path d="M-3 6h6v23h-6ZM-22 1h44v6h-44Z" fill={wood}/>
        <path d="M-14 1v-14h28V1Z" fill={cream}/>
        <path d="M-23-12 0-28 23-12ZM-5 1q5-16 10 0Z" fill={red}/>
      }
      :fire => {
        <path d="M-10 18C-28 4-12-6-13-14l7 6Q-6-22 4-29C4-12 32 0 10 18Z" fill={orange}/>
        <path d="M-4 16Q-12 6 1-5 12 8 4 16Z" fill={gold} stroke="none"/>
        <path d="M-24 17h48v9h-48Z" fill={earth}/>
      }
    }
  </svg>
}

// The emblem of the years that go by.
pub view Hourglass() {
  <svg class="ink keepsake" viewBox="-32 -32 64 64" aria-hidden="true">
    <path d="M-15-23h30Q15-6 3 0 15 6 15 23h-30Q-15 6-3 0-15-6-15-23Z" fill={sky}/>
    <path d="M-10-11h20L0-1ZM-13 22Q0 2 13 22Z" fill={gold} stroke="none"/>
    <path d="M-20-29h40v6h-40ZM-20 23h40v6h-40Z" fill={wood}/>
  </svg>
}
