// When the game makes its sounds.
import ./boiler
import ./game
import ./saved_settings
import ./shift { Event }
import ./sound { Speaker }

// A hidden tab gets no frames, so an ear that was open would go on hissing.
var is_hidden = false

live is_audible =
  saved_settings.current.has_sound and not @is_hidden and game.screen is :flying | :watching

live is_steaming = @is_audible and game.shift.is_running()
live open_ears = [game.jets.left, game.jets.right].count(flow => @is_steaming and flow > 0)

live is_whistling =
  @is_steaming and game.shift.pressure == boiler.full and not game.in_sight.is_empty()

pub fn announce(event: Event) {
  if @is_audible and event != :nothing { Speaker.play(event) }
}

task follow_steam {
  restart on @open_ears, @is_whistling

  Speaker.set_steam(@open_ears, @is_whistling)
}

task follow_visibility {
  loop {
    await Window.wait_for(["visibilitychange"])
    @is_hidden = not Window.is_visible()
  }
}
