// How to play. This stands in for the comic strip until the first attempt.
import ./art/figures { Fate, Jewel }
import ./art/keepsakes { Hourglass, Keepsake }
import ./par { par }
import ./tale { Ring }

pub view Prologue(ring: Ring) {
  <ol class="prologue" aria-label="How to play">
    <li>
      <svg class="ink" viewBox="-30 -30 60 60" aria-hidden="true"><Jewel/></svg>
      <h2>"You lose it."</h2>
      <p>"Throw it, sell it, bury it or give it away, anywhere in the town of Little Ebbing."</p>
    </li>
    <li>
      <svg class="ink" viewBox="-66 -66 132 132" aria-hidden="true"><Fate is_beaten={false}/></svg>
      <h2>"Fate brings it back."</h2>
      <p>
        "Each time, fate has {ring.allowance} coins of coincidence, and buys the cheapest chain "
        "of handovers. Every coin makes a story half as likely."
      </p>
    </li>
    <li>
      <Keepsake habit={:fish}/>
      <h2>"You give something up."</h2>
      <p>
        "End a habit that fate has used, and that link is gone for good. You win when fate can't "
        "afford any way back. Can you do it for {par(ring)} hearts?"
      </p>
    </li>
    if ring.has_seasons {
      <li class="seasons">
        <Hourglass/>
        <h2>"You choose your moment."</h2>
        <p>
          "Each return moves the town on a season, and giving something up takes no time. The "
          "almanac says who's away. You can't leave the ring with them, and any handover to or "
          "from them is asleep, so fate can't use it. The map marks that with a moon. Each time "
          "winter turns to spring, you lose a heart."
        </p>
      </li>
    }
  </ol>
}
