// The instruments that are shown while he flies.
import ./game
import ./gauge { Gauge }

pub view Hud() {
  <section class="instruments" aria-label="Instruments">
    <Gauge pressure={game.shift.pressure}/>
  </section>
}
