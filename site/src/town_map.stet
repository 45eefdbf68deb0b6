// The map of the town.
import extra/zoomable { Zoomable }
import ./art/figures { Fate, Figure }
import ./art/scenery { Scenery }
import ./town { Holder }

// Where each holder stands.
table spot(holder: Holder) -> (Int, Int) {
  :you        => (490, 330)
  :mother     => (800, 172)
  :neighbor   => (728, 286)
  :child      => (695, 388)
  :skipper    => (392, 487)
  :fishmonger => (340, 398)
  :cook       => (174, 396)
  :baker      => (372, 292)
  :postie     => (822, 272)
  :vicar      => (226, 172)
  :pawnbroker => (126, 290)
  :sailor     => (146, 507)
  :gull       => (575, 398)
  :magpie     => (298, 101)
  :hen        => (590, 168)
  :cat        => (572, 300)
  :dog        => (912, 322)
  :mackerel   => (748, 524)
  :crab       => (912, 432)
  :seabed     => (622, 544)
  :beach      => (800, 400)
  :well       => (378, 164)
  :churchyard => (60, 174)
  :plots      => (478, 146)
  :stall      => (214, 268)
  :chimney    => (510, 216)
}

pub view TownMap() {
  <Zoomable label="Map of Little Ebbing" class="map">
    <svg
      class="ink"
      viewBox="0 0 {scenery.width} {scenery.height}"
      role="img"
      aria-label="The town"
    >
      <Scenery/>
      <g transform="translate(830 52)"><g class="fate"><Fate is_beaten={false}/></g></g>
      for holder in Holder.all {
        <Inhabitant holder={holder}/>
      }
    </svg>
  </Zoomable>
}

view Inhabitant(holder: Holder) {
  (x, y) = spot(holder)

  <g class="inhabitant {holder.name}" transform="translate({x} {y})" style.--beat={Int(holder)}>
    <g class.alive={not holder.is_place()}>
      <g transform="scale(0.55)" stroke-width="2.6"><Figure holder={holder}/></g>
    </g>
    if holder != :chimney {
      <text class="name" y="15">{holder.title}</text>
    }
  </g>
}
