// The cast: any holder, the ring, and fate itself.
import ../town { Holder }
import ./animals
import ./paint { gold, pink, white }
import ./people
import ./places

pub view Figure(holder: Holder, is_glum: Bool = false) {
  <g class="figure" data-holder={holder.name}>
    match holder {
      :you => <people.You is_glum={is_glum}/>
      :mother => <people.Mother/>
      :neighbor => <people.Neighbor/>
      :child => <people.Child/>
      :skipper => <people.Skipper/>
      :fishmonger => <people.Fishmonger/>
      :cook => <people.Cook/>
      :baker => <people.Baker/>
      :postie => <people.Postie/>
      :vicar => <people.Vicar/>
      :pawnbroker => <people.Pawnbroker/>
      :sailor => <people.Sailor/>
      :gull => <animals.Gull/>
      :magpie => <animals.Magpie/>
      :hen => <animals.Hen/>
      :cat => <animals.Cat/>
      :dog => <animals.Dog/>
      :mackerel => <animals.Mackerel/>
      :crab => <animals.Crab/>
      :seabed => <places.Seabed/>
      :beach => <places.Beach/>
      :well => <places.Well/>
      :churchyard => <places.Churchyard/>
      :plots => <places.Plots/>
      :stall => <places.Stall/>
      :chimney => <places.Chimney/>
    }
  </g>
}

// The stone's color is set in style.css, by which ring the tale is about.
pub view Jewel() {
  <g class="jewel">
    <circle r="17" fill={white} opacity="0.75" stroke="none"/>
    <path
      class="glint"
      d="M0-21v-5M15-15l4-4M21 0h5M15 15l4 4M0 21v5M-15 15l-4 4M-21 0h-5M-15-15l-4-4"
      stroke={gold}
    />
    <circle cy="3" r="8" stroke-width="6.5"/>
    <circle cy="3" r="8" stroke={gold} stroke-width="3.5"/>
    <path class="gem" d="M0-3-7-9-4-14H4L7-9Z" stroke-width="1.5"/>
  </g>
}

// Fate is a wind with a face, as on an old chart. It's centered on the origin.
pub view Fate(is_beaten: Bool) {
  <path
    d="M-38 26C-66 26-66-8-44-10-48-34-20-40-10-28 2-46 36-38 36-16 66-18 68 26 38 26 24 38 8 34 0 30-12 38-30 36-38 26Z"
    fill={white}
  />
  <circle cx="-26" cy="9" r="7" fill={pink} stroke="none"/>
  <circle cx="26" cy="9" r="7" fill={pink} stroke="none"/>
  if is_beaten {
    <path d="M-21-8l13-5M8-13l13 5M-13-2v3M13-2v3M-9 18q9-9 18 0" stroke-width="2.6"/>
    <path class="rain" d="M-34 40l-4 16M-12 44l-4 16M10 42l-4 16M32 40l-4 16"/>
  } else {
    <path d="M-21-4h14M7-4h14M-21-11l12-1M8-15q7-5 13 0M-10 14q12 8 22-4"/>
    <path d="M-16-2v1M12-2v1" stroke-width="5"/>
  }
}
