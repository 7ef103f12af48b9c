// The instruments that are shown while he flies.
import icons { Icon }
import ./clock
import ./coach
import ./game
import ./gauge { Gauge }
import ./map { Minimap }

pub view Hud() {
  live is_inviting = game.screen == :watching and game.shift.is_running()
  live advice = if @is_inviting {
    "The autopilot has the same two keys as you. Press either one to take over."
  } else {
    coach.advice(game.shift)
  }

  live total = game.layout.mistakes.size

  <section class="instruments" aria-label="Instruments">
    <Gauge pressure={game.shift.pressure}/>
    <dl class="paper">
      <div><dt>"Saved"</dt><dd class="saved">"{@total - game.unfixed.size} of {@total}"</dd></div>
      <div><dt>"Time"</dt><dd class="time">{clock.show_ticks(game.shift.ticks)}</dd></div>
    </dl>
    <div class="commands row" data-retries={game.shift.retries}>
      if game.screen == :watching {
        <Command name="Stop" icon={icons.square} shortcut="Esc" on.run={game.stop_watching()}/>
      } else {
        <Command name="Retry" icon={icons.undo_2} shortcut="R" on.run={game.retry_landing()}/>
        <Command name="Pause" icon={icons.pause} shortcut="P" on.run={game.pause()}/>
      }
    </div>
  </section>
  <Minimap/>
  <p class="advice" class.inviting={@is_inviting} class.silent={@advice.is_empty()} role="status">
    {@advice}
  </p>
}

view Command(name: Str, icon: icons.Drawing, shortcut: Str, on.run) {
  <button aria-label={name} on.click={on.run()}>
    <Icon name={icon}/><span>{name}</span><kbd>{shortcut}</kbd>
  </button>
}
