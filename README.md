# The Chef Boils Over

Fly a furious chef up five towering kitchens on the steam from his ears. Only the sight of a ruined
dish makes more steam, and landing on its mat fixes it, so every repair is one less place to refuel.
Plan an order, save every dish, and land in the dining room calm, at 25 psi or less.

| | |
|-|-|
| ← or A | Opens his left ear, which tips him to the right |
| → or D | Opens his right ear, which tips him to the left |
| Both | Lift him |
| One ear, on the ground | Turns him round, and lets off steam |
| R | Retries the last landing |
| P | Pauses, and shows the whole tower and your plan |

On a touch screen, press the two pads. The planning screen can swap the ears, turn off the sound,
and have an autopilot show you a way through. A kitchen has three stars: for serving dinner, for
making par and for needing no retries. Your browser remembers them.

It's a page of HTML and SVG, written in Stet. **Stet's pages are experimental,** and this one has
been tried only in Chromium. It needs Node 22.15 or later to run and test.

    stet run --watch    # serves it at http://127.0.0.1:8080
    stet prove          # proves the claims
    stet test           # runs the tests
    stet release        # writes the site to site/dist

## The rules, and what's proved

The proofs are about the rules' code, for calls that return. They say nothing of what's drawn.

- **Only an unfixed mistake in clear sight adds pressure.** It's proved that he starts empty, and
  that each tick takes away what his ears let out and adds the rate of each unfixed mistake that he
  sees, up to a full boiler. It's also proved that he never sees a dish when any point between it
  and his eye is in a wall, a counter or laundry. That he does see whatever is clear and within 45°
  of where he's facing, and nothing outside that angle, is only tested.
- **Worse mistakes add more.** It's proved that every grade of mistake adds something, and a worse
  one adds more. They add 10, 18 and 30 psi a second, and an open ear lets out 8.
- **Each repair removes exactly one mistake, for good.** It's proved that a landing on a ruined
  dish's mat is a repair, that it removes one mistake whose mat he's on, and that no other tick or
  retry changes the mistakes. Only starting the kitchen over brings them back. Telling a landing
  from a crash, which is too fast or too tilted, is only tested.
- **An empty boiler gives no thrust.** It's proved that his ears never let out more than he has, and
  that with no pressure he stays on the ground or just coasts, whatever is pressed.
- **The last landing can always be retried.** It's proved that from any state a retry stands him on
  his last landing, with the pressure that he landed with, and that neither a crash nor boiling over
  replaces that landing.
- **He has to arrive calm, with every dish saved.** It's proved that a landing wins just when it's
  in the dining room, at 25 psi or less, with no mistake left, that the same landing above 25 psi
  boils him over, and that no other tick does either. It's also proved that wherever a floor stops
  his fall, he counts as standing on it. That each kitchen's dining room is just what its floor
  holds up, and no more, is only tested, by dropping him all along every block.
- **A record never gets worse.** That's proved of adding a result. Saving it is only tested.

These are only tested: how he flies and that he stays out of walls, that the beam is drawn over what
he sees, and the page's controls, figures and maps. An autopilot with the same two keys wins every
kitchen within par, and runs dry on a tempting wrong order in two of them. The tests check when
sounds are asked for, but nobody has listened to them. The difficulty was tuned with the autopilot,
and not with people.

## Where the brief was silent

- He looks the way that he's drifting, his view tips as he leans, and it has no limit of distance.
  He sees through glass but can't pass it, and he passes through laundry but can't see through it.
- The dining room ends at the farthest place where he can stand on its floor. He's 48 units wide, so
  that's with his middle 24 past the carpet's open end.
- A mat ends where it's drawn, 80 units to each side of its dish. A landing saves the dish only when
  his middle is over the mat.
- A full boiler just stays full. He boils over only by meeting the guests angry.
- A retry never undoes a repair, so a bad order can't be mended except by starting over. A gentle
  landing in a hopeless place can, since he may also go back to his last repair.
- The clock runs on through retries, and stops for a pause or when you leave the window.
- The plan is a note to yourself. Dishes may be saved in any order.

## The code

It's all in site/src. The rules have no vars or views: shift.stet brings together sight, boiler,
flight, kitchen and geometry. levels.stet has the kitchens, and pilot.stet and routes.stet fly them.
game.stet, controls.stet and saved.stet hold the page's state, and app.stet leads to the views.

The page uses Stet's look, its icons, and extra/sortable for the plan. It leaves out these parts:

- widgets/dialog is modal and keeps keys to itself, and R has to work while an outcome is shown.
- widgets/shortcuts hears presses, and the ears need to know how long a key is held.
- widgets/toasts go away on a timer, and the advice has to last as long as it's true.
- extra/zoomable takes the arrow keys, and the game moves the camera itself.
