# The Chef Boils Over

This is a game of planning and flying, for a keyboard or two thumbs. You fly a furious chef up five
towering kitchens on the steam from his ears. He refuels by glaring at the ruined dishes that he's
there to save, so every repair is one less place to refuel. The puzzle is to find an order that gets
him to the dining room.

## Your first hop

You need Stet, and Node 22.15 or later. Run this, and open http://127.0.0.1:8080.

    stet run --watch

1. Press **Play**, which opens the Bistro, and then **Take off**.
2. Wait six seconds. He glares at the fallen cake until the gauge reads 100 psi.
3. Hold **←** and **→** for a second, and he rises.
4. Let go of **→** for a second, and he tips toward the cake.
5. Hold both again for half a second, and then let go.

He comes down on the cake's mat, and Saved reads "1 of 2". If you miss, press **P** and then **Start
over**. Before take-off, **Show me** gives a demonstration, in which an autopilot flies the kitchen.

| Key | What it does |
|-|-|
| ← or A | It opens his left ear, which tips him to the right, or on the ground turns him that way. |
| → or D | It opens his right ear, which does the same to the left. Both together lift him. |
| R | It retries the last landing. |
| P | It takes off, pauses or resumes. A pause shows the planner. |
| Esc | It pauses a flight, or stops a demonstration. |

A touch screen has a pad for each ear. The planner can swap the ears and turn off the sound.

## The rules

### Flying

- **Only an unfixed mistake in clear sight adds pressure.** He starts empty, and a full boiler just
  stays full. He looks the way that he's drifting, and his view tips as he leans. He sees a dish, at
  any distance, if its middle is within 45° of his gaze and nothing but glass is in the way. Worse
  mistakes add more, at 10, 18 or 30 psi a second.
- **He flies on the steam from his ears, and an empty boiler gives no thrust.** An open ear lets out
  8 psi a second, even on the ground. Walls, counters and glass are solid, and laundry isn't.
- **Meeting a floor is a landing or a crash.** It's a crash if he's too fast or too tilted. He's 48
  units wide, so a floor holds him until his middle is 24 past its end. The spot that he took off
  from always catches him if he comes straight back down.
- **Each repair removes exactly one mistake for good.** He saves a dish by landing with his middle
  over its mat, which runs 80 units to each side. Only starting the kitchen afresh brings it back.
- **He has to arrive calm, with every dish saved.** A landing anywhere on the dining room's floor
  then serves dinner at 25 psi or less, and above that he boils over.
- **The last landing can always be retried.** He stands there again, with the pressure that he
  landed with. In case that place is hopeless, a setback's card can also take him back to his last
  repair. Either counts as one retry.
- **The clock runs until the flight is over.** It carries on through retries, and stops for a pause,
  which leaving the window also causes. Below 10 frames a second, the whole game slows down.
- **The order matters,** except in the Bistro. The autopilot wins 6 of the 24 orders in the
  Brasserie, 2 of 6 in the Pâtisserie, 84 of 720 in the Cellar and 58 of 5,040 in the Grand Hotel.
  It runs dry on the rest, which include the tickets' own, though by design you may fly better.

### Stars and demonstrations

- **A kitchen has three stars,** for serving dinner, making par and needing no retries. The last two
  may come from different flights. Your browser keeps the best that you've flown, and saves a time
  of over a day as a day.
- **A demonstration earns nothing,** even if you take it over, since otherwise one tap before the
  last landing would win all three stars.
- **A new press of either ear takes over a demonstration,** and opens that ear. Only who is flying
  changes, so Retry goes to his last landing, whoever made it. You can't take over the flight behind
  the title, or a demonstration that has ended, which shows no advice.
- **A press that may be left over doesn't take over.** That's a key that was already down, or a pad
  that's pressed in the first half second, as by a double tap. It holds its ear open once another
  press has taken over.

### Planning

- **A plan is only a note to yourself.** You make it by moving the dishes' tickets, before take-off
  or in a pause. You may still save them in any order, and looking at, testing or watching a plan
  changes no flight or record.
- **Take off and Show me are only for a fresh kitchen.** After any time, retry or takeover, the
  planner offers Resume and Start over.
- **A plan has a leg to each ruined dish,** numbered like its ticket, and one to the dining room.
  The planner opens on the whole plan. In a leg, the dishes of earlier legs look saved and give no
  light. Once dinner is served, there are no legs and no test.
- **A leg marks just the places to refuel,** where he could land without saving a dish, and see a
  ruined one by facing either way. The last half unit of an overhang is left out. The whole plan has
  its first leg's marks. Pointing at a ticket, or tabbing to it, lights just the places that its
  dish can be seen from.
- **The plan's line goes round anything solid,** from wherever he is.
- **A plan passes only if the autopilot wins it,** under your rules, saving no dish out of turn.
  Test my plan tries the dishes that are left, from where Retry would put him. It refuels where Show
  me lands, and then tries the middle of each of a leg's marks, which wins two more orders in the
  Cellar. It never goes back to an earlier leg, and it shows you the one where it gave up. Before
  take-off, Watch my plan demonstrates a plan that has passed.
- **A verdict lasts** until the order changes, the flight goes on or starts over, a demonstration is
  taken over, or the kitchen is left.
- **Each kitchen keeps its plan,** which is read when it's opened. If that can't be read, or doesn't
  have each dish once, the tickets go back to the order that they came in, and nothing else is lost.

### Keys, thumbs and windows

- **An ear is open while its key or pad is held,** even through a retry, and for at least one of the
  game's 120 ticks a second. A and D go by their place on the keyboard. R and P go by their letter,
  or by their place if the layout has no Latin letters.
- **Every button beside the pads acts once on a tap,** whatever other fingers are holding. A finger
  that slides onto it or off it doesn't press it. The planner's buttons take only a lone tap.
- **The window has to be at least 320 by 480, 380 by 380, 480 by 320 or 568 by 270.** Then the
  planner is on the screen with the whole tower, the chef in flight is at least 15 pixels tall, and
  no card covers Retry, Pause or the pads. The small map is left out of a window that's upright, or
  under 568 wide.

### Known limits

- The game has been tried only in Chromium, and never on a real phone. Nobody has listened to its
  sounds, and its difficulty was tuned with the autopilot.
- Start over and Kitchens throw a flight away without asking. On a small phone, Kitchens can come up
  where the right pad was.
- If one record can't be read, or has a time below zero or over a day, they all count as none, with
  no warning. The next win replaces them, and leaves a copy under `chef-records.unread`.
- A flight that you've taken over doesn't say that it earns nothing until its last card.
- In a pause, Test my plan can give up on a plan that passed before take-off and can still be won.
- In a low window, the advice can cover the dining room.
- "Tap an ear to turn him round" doesn't say which, and only one does.

## What's proved, and what's only tested

`stet prove` proves the middle column for every input, and `stet test` runs the tests. The proofs
don't rule out a panic, and those about buttons and keys rely on Stet's experimental model of a
page. **Whatever the middle column doesn't give is only tested.** That includes all that's drawn,
the layouts, the sounds, the reading of keys, fingers and storage, and how he moves and where he
looks.

| Rule | It's proved that | Only tests show that |
|-|-|-|
| Pressure | It starts at zero, and a tick changes it by just what's in clear sight and what he lets out. A worse mistake adds more. | The rates are right, and he has to see the dish's middle. |
| Thrust | He lets out no more than he has, and when empty he only stands or coasts. He never flies into a solid. | A landing or a retry leaves him clear of solids. |
| Landing | It's a crash just when he's too fast or too tilted. He never drops through his take-off spot, to within half a unit. | A straight hop comes back to that spot. |
| Repairs | A landing on a ruined dish's mat removes one mistake. Only the buttons that open a kitchen afresh bring it back. | The page never puts back an earlier copy of the game. |
| Arriving | Only a landing in the dining room with every dish saved serves dinner or boils him over, and 25 psi decides which. | The dining room covers all of its floor, and no more. |
| Retries | A retry restores the last landing, which no bad ending replaces. | Retry is on the screen, and takes a tap. |
| The clock | It counts each tick of a flight, and none of a pause. | It keeps real time. |
| The order | | The autopilot wins those orders, and makes par in every kitchen. |
| Stars | They go by the clock and the retries. Only your own win is recorded, and it leaves no record worse, or better than was flown. | Each such win is recorded. |
| Taking over | Only a key, or a pad after half a second, takes over a running demonstration. Only who is flying changes. | It needs a new press, and a pad's counts as a pad's. |
| Planning is free | Nothing in the planner moves him or costs a retry. A flight that has begun is never lost to a demonstration, and any other is fresh. | Keeping a plan leaves the records alone, and Take off is offered just when it should be. |
| Legs and marks | The legs are the right ones, and a spot is marked just when he could stand and refuel there. | A fall lands him there, and the marks are those of the leg that's named. |
| The line | One that's found joins its two ends, and touches no solid. | One is always found, between the right points. |
| Test my plan | It flies the route afresh on every call, and passes only if the two keys can win in just that order. | Any plan passes, it starts in the right place, and Watch my plan flies the same flight. |
| Kept plans | A plan has just its kitchen's tickets, in the kept order if that has each once. | It survives a reload. |

## The code

The page is HTML and SVG, and `stet release` writes it to site/dist. Its code is in site/src, where
each .tests file is beside what it tests, and helpers.tests has the steps that the page tests share.

| For | Read |
|-|-|
| The rules of flying, which have no vars or views | shift.stet, which brings together sight, boiler, flight, kitchen and geometry |
| The kitchens, who is flying, and what that's worth | levels.stet, session.stet and records.stet |
| The autopilot and its demonstrations | pilot.stet and routes.stet |
| A plan's legs, marks and line | plan.stet, refueling.stet and wayfinder.stet |
| Test my plan | scout.stet, which finds a route by directions.stet and trip.stet, and trial.stet, which judges it |
| The page's state | game.stet for the flight, planner_state.stet for the planner, and walkthrough.stet for what follows from both |
| Input | controls.stet for the ears, and taps.stet for fingers on buttons |
| What the browser keeps | saved_records.stet, saved_plans.stet and saved_settings.stet |
| The views, and the claims about all their handlers | app.stet |
| Where things go in each window | site/layouts.css |

The page uses Stet's look, its icons, and extra/sortable for the plan. It leaves out these parts:

- widgets/dialog is modal and keeps keys to itself, and R has to work while a card is shown.
- widgets/shortcuts hears presses, and the ears need to know how long a key is held. It also misses
  R and P on a layout with no Latin letters.
- widgets/toasts go away on a timer, and the advice has to last as long as it's true.
- widgets/tabs has a tab for each choice, and the Grand Hotel's nine don't fit a thumb on a phone.
- extra/zoomable takes the arrow keys, and the game moves the camera itself.
