# Reviews

## 2027-01-09, at 1b88c12

I played the built page in Chromium, by keys, mouse and emulated touch, on screens from 320 by 480
and 568 by 270 up. I tried takeovers, double taps, two thumbs, a pause in mid-drag, two tabs, and
damaged or refused storage. On the rules, I ran 3,000 random flights from points in the
demonstrations, tested a random plan from every spot where he can stand, and looked for the plan's
line from every point where he can be. No proved rule broke. I had no real phone or other browser.

### Bugs, worst first

**1. A pause beside the Grand Hotel's sauce panics.**

- **Input:** in the Grand Hotel, press Show me. At 1:07.5, hold → for 1.1 seconds, and press P. His
  middle is at x 443, y 1851. It needs no demonstration: save all seven dishes, stand on the left
  end of the sauce's mat (x 444), lift straight off, and pause at y 1850.
- **Right answer:** the pause shows the line from him to the dining room. README.md says that P
  shows the plan, and that in a pause the line starts from where he is.
- **What it did:** it panicked with "there's no way from …", drew no line, and showed "Something
  went wrong.", which was still up after Resume, Start over and Kitchens. The flight can be resumed.
- **Where:** the search found 145 such points, within x 439 to 457 and y 1847 to 1861, for any next
  stop but the sauce. It found none in the other kitchens.

**2. Retry and Pause ignore a tap while the other thumb is on a pad.**

- **Input:** on a touch screen of 390 by 664, take off in the Bistro. Keep one finger on Left ear,
  and tap Pause or Retry with another. Or crash, and tap Retry last landing in the same way.
- **Right answer:** it pauses or retries, as it does with no finger on a pad, and as P and R do
  with an ear's key held. The game is flown with two thumbs, and SPEC.md says that the last landing
  can always be retried.
- **What it did:** nothing, even once the first finger was lifted. The clock ran on, or the crash's
  card stayed. He has to let go of the pad and tap again.

**3. On a small phone, a double tap on Show me ends the demonstration as it begins.**

- **Input:** on a touch screen of 360 by 560, 320 by 480 or 568 by 270, open the Bistro or the Grand
  Hotel, and tap Show me twice, 150 ms apart.
- **Right answer:** the demonstration plays, as it does at 390 by 664. The player never chose an
  ear, and the page's other buttons ignore the second half of a double tap.
- **What it did:** the second tap fell on Right ear, which had just appeared there, and took over.
  Stop was gone, and he stood at the start with his back turned and the clock running. It looks like
  an ordinary flight, but it can earn no stars.

### For the owner to decide

- **Should a taken-over flight say that it won't count?** One that's taken over at 0:00 looks like
  any other, and only its last card says that it earned nothing.
- **Test my plan can give up on a plan that it's in the middle of winning.** In the Brasserie, plan
  toast, sauce, soup, cake, which passes. Watch it, take over at 0:11.2, pause and test again: it
  "gave up in leg 5 of 5". That happens at 35 of the 1,862 landings in the 152 orders that README.md
  counts as won. README.md allows it, but a player might give up a good flight.
- **At 568 by 270, the advice hides where he has to go.** Standing on the Bistro's sauce with both
  dishes saved, it takes six lines, and covers the whole dining room and his head. At 640 by 300 it
  still covers the dining room.
- **Two settled rules can still cost a player something.** One damaged record hides them all, with
  no warning. And Kitchens throws a flight away without asking, though at 360 by 560 and 568 by 270
  the planner puts it where the right pad is in flight.

## 2027-01-09, at d39b5ae

This looks where the review above didn't. The code hasn't changed, so its three bugs still stand. I
played the released site in Chromium, with no real phone or other browser.

- I pressed Test my plan on all 5,792 orders, in the browser's own JavaScript. The counts that pass
  agree with README.md, each verdict matched the leg shown, and the slowest took half a second.
- I won all five kitchens in a row as a player, by replaying the demonstrations' keys, and checked
  the records. I followed the chef through each of those flights on ten screens.
- I tried moving tickets in a panel that scrolls, leaving one in the hand, the cards with three
  buttons, odd window sizes, large text, dark and forced colors, leaving the page and coming back,
  the sound's levels, an hour on the game's clock, and 600 pauses.

I saw no panic, lost record or broken rule. Both bugs are in the layout.

### Bugs, worst first

**4. On a phone that's held sideways, the card after a setback covers Pause.**

- **Input:** on a touch screen of 667 by 330, save the Bistro's cake, and hold one pad until "Out of
  steam" appears. Then try to pause. Or take off, hold both pads for 1.5 seconds from 0:02, and
  try after the crash.
- **Right answer:** it pauses, as it does at 390 by 664, and as P does. README.md says that a pause
  stops the clock and lets him test what's left of his plan, which is how he'd choose between the
  card's Retry last landing and Start over.
- **What it did:** all of Pause was under the card, which can't be closed. Under "Out of steam" the
  clock ran on. Every button that led to his plan or Kitchens cost a retry or the whole flight.
- **Where:** the crash's card hides all of Pause at 568 by 270, 640 by 300, 667 by 330 and 740 by
  300. It hides three quarters or more at 320 by 480, 360 by 520, 800 by 310 and 800 by 500, where a
  tap on its middle did nothing. Five of those are among the 13 screens that README.md calls tested.

**5. In a small window that's wider than it's tall, the kitchen shrinks to nothing.**

- **Input:** on a screen of 412 by 380, such as half of a phone's split screen, press Play and then
  Take off.
- **Right answer:** the kitchen and the chef can be seen, as they can at 380 by 412.
- **What it did:** it showed no kitchen and no chef, in the planner or in flight, while the clock
  ran. Only the small map was left. The planner's first 52 pixels were off the left of the screen.
- **Where:** at 480 by 320, which is the smallest tested phone turned sideways, the planner has no
  tower, and the chef in flight is 6 pixels tall. In a window of 500 by 480 he's under 9, though at
  480 by 500 he's 29. README.md doesn't say that these sizes were tested.

### For the owner to decide

- **"Tap an ear to turn him round" doesn't say which, and only one does.** In the Bistro, tap → at
  0:02 so that he faces left. More taps of → only let off steam, and the advice stays the same.
