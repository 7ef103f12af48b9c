# The Chef Boils Over

Fly a furious chef up five towering kitchens on the steam from his ears. Only the sight of a ruined
dish makes more steam, and landing on its mat fixes it, so every repair is one less place to refuel.
Plan an order, save every dish, and land in the dining room calm, at 25 psi or less.

| | |
|-|-|
| ← or A | Opens his left ear, which tips him to the right |
| → or D | Opens his right ear, which tips him to the left |
| Both | Lift him |
| One ear, on the ground | Turns him the way that it would tip him, and lets off steam |
| R | Retries the last landing |
| P | Pauses, and shows the whole tower and your plan |

On a touch screen, press the two pads. The planning screen can swap the ears, turn off the sound,
and have an autopilot show you a way through. A kitchen has three stars: for serving dinner, for
making par and for needing no retries. Your browser remembers them.

It needs a window of at least **320 by 480, 380 by 380, 480 by 320 or 568 by 270.**

It's a page of HTML and SVG, written in Stet. **Stet's pages are experimental,** and this one has
been tried only in Chromium. It needs Node 22.15 or later to run and test.

    stet run --watch    # serves it at http://127.0.0.1:8080
    stet prove          # proves the claims
    stet test           # runs the tests
    stet release        # writes the site to site/dist

## Thumbs and small windows

- **You can always pause a flight or retry its last landing,** by key or by thumb. Every button
  that's shown beside the pads acts on a tap, once, whatever other fingers are holding. A finger
  that slides onto a button or off it doesn't press it. The planner's buttons take only a lone tap.
- **A pad that's still held after a retry keeps its ear open,** as a key does.
- **In any window that's large enough,** the planner shows the whole tower and stays on the screen,
  and in flight the chef is at least 15 pixels tall. The small map is left out of a window that's
  upright, or under 568 wide.
- **No card covers Retry, Pause or the pads.**

## Taking over

During Show me or Watch my plan, a press of either ear, by key or by pad, hands you the chef.

- **Everything carries on:** his place, speed, lean and pressure, the saved dishes and the clock.
  That press opens its ear as usual, and the autopilot presses nothing more.
- **Only a new press takes over.** A key that was already down doesn't, though it holds its ear open
  once another press has. The flight behind the title can't be taken over, and nor can a
  demonstration that has ended, which shows no advice.
- **A press on a pad in the first half second doesn't,** however long it's held, since it may be the
  rest of a double tap. It then counts as a key that was already down. A key takes over at once.
- **Retry and Pause then work as usual.** Retry goes back to his last landing, whoever made it. A
  pause shows the legs that are left of your plan, whose order is unchanged and whose verdict has
  gone. Start over gives a fresh kitchen.
- **That flight earns no stars and sets no record,** however early you took over, and its card says
  so when dinner is served. Otherwise one tap just before the last landing would win all three. The
  next one that you fly from the start counts as usual.

## Planning

Before take-off and in a pause, you can walk through your plan and test it. That never changes your
flight or your records, and you may still fly any order, tested or not.

- **Legs.** A plan has a leg to each ruined dish, numbered like its ticket, and a last one to the
  dining room. The whole plan is what opens. A leg shows the tower as it will be then: the dishes of
  earlier legs look saved and give no light. Once dinner is served, there are no legs and no test.
- **Places to refuel.** A leg marks just the places where he could land without saving a dish, and
  then, facing either way, see one that's still ruined. The whole plan has its first leg's marks.
- **The line** goes round walls, counters and glass, and may go through laundry. A pause shows it
  from wherever he is.
- **Take off and Show me** are offered only for a fresh kitchen. Once the clock has moved, a retry
  has been counted or you've taken over, the planner offers Resume and Start over.
- **Test my plan** has the autopilot try the order, refueling where it can and saving no dish out of
  turn. A plan passes only if the autopilot wins it, under the same rules as you. Otherwise you're
  shown the leg where it gave up, though you may fly better. In a pause it tries the dishes that are
  left, from where Retry would put him. The verdict goes when the order changes, the flight goes on
  or starts over, a demonstration is taken over, or the kitchen is left.
- **Good flying may rescue an order that the test gives up on,** even the tickets' own, as it can in
  the Brasserie. The kitchen and the test are both meant to be that way.
- **Watch my plan** shows a plan that has passed as a demonstration, before take-off.
- **Plans are kept,** one for each kitchen. A saved order that can't be read, or doesn't have each
  of its kitchen's dishes once, gives way to the order that the tickets came in, and costs nothing
  else.

## The rules, and what's proved

The game moves in ticks, 120 to a second. The proofs are about code that finishes, so they don't
rule out a panic. Those about the page's buttons and keys rely on Stet's experimental model of a
page. These parts are **only tested, for every rule below**:

- What's drawn, including the beam, the figures, the maps and the cards.
- Reading the keys, the pads and the buttons, and so which ears count as held.
- Reading and writing the browser's storage.
- How he flies, and how his place and lean give his gaze.

[REVIEWS.md](REVIEWS.md) has what reviewers found. Its bugs have been mended, and the owner has left
its other points as they are.

- **Only an unfixed mistake in clear sight adds pressure.** It's proved that he starts empty. Each
  tick takes away what his ears let out, and adds the rate of each unfixed mistake that he sees, up
  to a full boiler. It's also proved that he sees a dish just when it's within 45° of his gaze, with
  no wall, counter or laundry in the way. That it's the dish's middle that he has to see is only
  tested.
- **Worse mistakes add more.** It's proved that every grade of mistake adds something, and a worse
  one adds more. Which grade a dish has isn't proved, and nor are the figures: the grades add 10, 18
  and 30 psi a second, and an open ear lets out 8.
- **Each repair removes exactly one mistake.** It's proved that a landing on a ruined dish's mat
  removes one mistake whose mat he's on, and that no other tick or retry changes the mistakes. It's
  also proved that meeting a floor is a crash if he's too fast or too tilted, and otherwise a
  landing where he came down, and that nothing else is either. The spot that he took off from counts
  as a floor.
- **A floor that he's standing on catches him when he comes straight back down,** even at its very
  end, and after a retry. It's proved that he never drops through the spot of his last landing,
  while his middle is within half a unit of it. That a hop on both ears goes straight up and comes
  back there is only tested, from all along every floor.
- **Only starting over brings a mistake back.** It's proved that once your clock has started or a
  retry has been counted, only opening a kitchen afresh brings one back, or lowers the time or the
  retries. The compiler checks that only Start over, Kitchens, and the buttons on the title and on
  the card for a win can do that. That the page never puts back an earlier copy of the game is only
  tested, and so is that it presses a button only for a tap on that button.
- **A flight that looks new is new.** It's proved that a flight which doesn't count as begun has a
  fresh kitchen, no time, no retry and no help from the autopilot. That the planner offers Take off
  for just those flights is only tested.
- **An empty boiler gives no thrust.** It's proved that his ears never let out more than he has, and
  that with no pressure he stays on the ground or just coasts, whatever is pressed. It's proved too
  that coasting never speeds his climb or his drift, beyond rounding, and that in the air he gains
  no height once he has stopped rising.
- **The last landing can always be retried.** It's proved that, whatever has happened, a retry
  stands him still and upright on his last landing, with the pressure that he landed with. Neither a
  crash nor boiling over replaces that landing.
- **He has to arrive calm, with every dish saved.** It's proved that he wins just when he lands in
  the dining room with no mistake left, at 25 psi or less, and boils over just when the same landing
  is above 25 psi. It's also proved that wherever a floor stops his fall, he counts as standing on
  it. That the dining room covers all of its floor, and no more, is only tested.
- **Stars go by the clock and the retries.** It's proved that both start at zero, that the clock
  counts each tick of a flight and none during a pause, and that going back to a landing or a repair
  counts as one retry. It's proved that a win has one star, another just when it's within par, and
  another just when it had no retries. That the clock keeps real time is only tested, at 10 to 144
  frames a second. On a slower screen the whole game slows down, clock and all.
- **A demonstration earns no stars,** even if it's taken over. It's proved that every result that's
  sent to the records is that of a flight that you won in that kitchen, from the start, with no help
  from the autopilot. That each such win is sent is only tested.
- **Taking over changes only who is flying.** It's proved that it works just when you're watching a
  demonstration that hasn't ended, and for a pad, has run half a second on its clock. It's proved
  that it leaves him, his pressure, the dishes, his last landing and the clock exactly as they were,
  and that from then on, steam leaves just the ears that are held. The compiler checks that only the
  keys and the pads can take over. It's only tested that a pad's press counts as a pad's, that the
  press does nothing else but open its ear, and that a demonstration that's left alone takes the
  same time as ever.
- **A record never gets worse, or better than was flown.** That's proved of adding a result, which
  also leaves the other kitchens' records alone. A flight of over a day is saved as a day. Saved
  records are checked as they're read: if they can't be read, or one has a time below zero or over a
  day, they all count as none.
- **The order of repairs matters,** after the Bistro. That's only tested. An autopilot tries every
  order, refueling wherever it can among the places where the demonstration lands. It wins 6 of 24
  in the Brasserie, 2 of 6 in the Pâtisserie, 84 of 720 in the Cellar and 58 of 5,040 in the Grand
  Hotel, and runs dry on the rest, which include the order of the tickets. A better pilot may win
  more. It's tested that Test my plan passes all the orders that it wins, and two more in the
  Cellar.
- **A plan passes only if it's really won.** Test my plan checks that every time, by flying its
  whole route afresh. It's proved that this check passes only if some way of pressing the two keys
  saves the dishes that are left in just that order, and serves dinner. It's only tested that it
  starts from where Retry would put him, that any plan passes, which leg is named when one doesn't,
  when the verdict goes, and that Watch my plan flies the same flight.
- **A place is marked just when he could refuel there.** It's proved that a spot is marked just when
  some of him is over a solid top, he has room to stand, he's on no ruined dish's mat, and he sees a
  ruined dish facing one way or the other. The last half unit of an overhang isn't marked. It's also
  proved which legs there are, and which dishes are ruined in each. That a fall lands him on those
  spots, and that the marks are those of the leg that's named, is only tested.
- **Looking at, testing or watching a plan changes no flight or record.** The compiler checks that
  nothing in the planner can move him or cost a retry, and that only Start over and Kitchens there
  can end the flight. It's proved that a demonstration can't replace a flight that has begun, or
  send a result to the records. That keeping a plan leaves the saved records alone is only tested.
- **The line goes round anything solid.** It's proved that a line that's found joins its two points,
  and touches no wall, counter or glass. That one is always found is only tested, from every third
  unit across and up each kitchen, and once by hand from every point where he can be. That the lines
  join the right points is only tested too.
- **A kept plan has each dish once.** It's proved that whatever order was kept, the plan has just
  its kitchen's tickets. They're in that order if it has each of them once, and otherwise as they
  came in.
- **He never flies into anything solid.** That's proved while he's in the air. That a landing or a
  retry leaves him clear of it is only tested, and relies on no kitchen having a step of 10 units or
  less, which a test checks.

The pads and the buttons beside them are tested with two fingers at once in Chromium. The layout of
the title, the planner, a flight, a demonstration and the cards is tested in over 50 windows, from
the smallest up. In a flight, that's with the chef at the start. Neither has been tried on a real
phone. An autopilot with the same two keys wins every kitchen within par. The tests check when
sounds are asked for, but nobody has listened to them. The difficulty was tuned with the autopilot,
and not with people.

## Where the brief was silent

- He looks the way that he's drifting, his view tips as he leans, and it has no limit of distance.
  He sees through glass but can't pass it, and he passes through laundry but can't see through it.
- The dining room ends at the farthest place where he can stand on its floor. He's 48 units wide, so
  that's with his middle 24 past the carpet's open end.
- A mat ends where it's drawn, 80 units to each side of its dish. A landing saves the dish only when
  his middle is over the mat.
- A full boiler just stays full. He boils over only by meeting the guests angry.
- A retry never undoes a repair, so a bad order can't be mended except by starting over. A gentle
  landing in a hopeless place can, since he may also go back to his last repair.
- The clock runs on through retries, and stops for a pause or when you leave the window.
- The plan is a note to yourself. Dishes may be saved in any order. Pointing at a ticket, or tabbing
  to it, lights just the places that its dish can be seen from.
- In a test, the autopilot refuels where the demonstration lands, and tries the middle of each of a
  leg's marks before it gives up in that leg. It doesn't go back to fly an earlier leg another way.
- A verdict lasts through a demonstration that isn't taken over, so a plan can be watched again.
- In a pause, the line starts from where he is, though a test starts from his last landing.
- A kept order is read when its kitchen is opened, so another tab can't change a plan in use.
- Either order wins the Bistro, which teaches the controls.
- Start over and Kitchens don't ask before they throw away a flight.
- The stars for par and for no retries may come from two flights.
- If one record is damaged, they all count as none, and the player isn't told. The next win replaces
  them, leaving a copy under `chef-records.unread`.
- The shortest tap opens an ear for one tick.
- A and D go by their place on the keyboard. R and P go by their letter, or by their place if the
  layout has no Latin letters.

## The code

It's all in site/src. The rules have no vars or views: shift.stet brings together sight, boiler,
flight, kitchen and geometry. levels.stet has the kitchens, and pilot.stet and routes.stet fly them.
session.stet says who is flying the shift, and records.stet what it's worth. plan.stet has the legs,
refueling.stet their marks, and wayfinder.stet the way round the walls. scout.stet looks for a route
for a plan, and trial.stet judges it. game.stet, walkthrough.stet, controls.stet, saved.stet,
saved_plans.stet and scores.stet hold the page's state. taps.stet hears the taps that the browser
passes over. app.stet leads to the views, and has the claims that cover all their handlers.

The page uses Stet's look, its icons, and extra/sortable for the plan. It leaves out these parts:

- widgets/dialog is modal and keeps keys to itself, and R has to work while an outcome is shown.
- widgets/shortcuts hears presses, and the ears need to know how long a key is held. It also misses
  R and P on a layout with no Latin letters.
- widgets/toasts go away on a timer, and the advice has to last as long as it's true.
- widgets/tabs has a tab for each choice, and the Grand Hotel's nine don't fit a thumb on a phone.
- extra/zoomable takes the arrow keys, and the game moves the camera itself.
