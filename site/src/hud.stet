// The instruments that are shown while he flies.
import icons { Icon }
import ./clock
import ./coach
import ./game
import ./gauge { Gauge }
import ./map { Minimap }

pub view Hud() {
  live advice = coach.advice(game.shift)
  live total = game.layout.mistakes.size

  <section class="instruments" aria-label="Instruments">
    <Gauge pressure={game.shift.pressure}/>
    <dl class="paper">
      <div><dt>"Saved"</dt><dd class="saved">"{@total - game.unfixed.size} of {@total}"</dd></div>
      <div><dt>"Time"</dt><dd class="time">{clock.show_ticks(game.shift.ticks)}</dd></div>
    </dl>
    <div class="commands row">
      <button aria-label="Retry" aria-keyshortcuts="R" on.click={game.retry_landing()}>
        <Icon name={icons.undo_2}/><span>"Retry"</span><kbd>"R"</kbd>
      </button>
      <button aria-label="Pause" aria-keyshortcuts="P" on.click={game.pause()}>
        <Icon name={icons.pause}/><span>"Pause"</span><kbd>"P"</kbd>
      </button>
    </div>
  </section>
  <Minimap/>
  <p class="advice" class.silent={@advice.is_empty()} role="status">{@advice}</p>
}
