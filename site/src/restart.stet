// The buttons that throw away a flight that isn't finished. They're views of their own, so that a
// claim in app.stet can allow that here and not in the buttons beside them.
import ./game

pub view StartOver() {
  <button on.click={game.start_over()}>"Start over"</button>
}

pub view LeaveKitchen() {
  <button on.click={game.show_title()}>"Kitchens"</button>
}
