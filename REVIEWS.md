# Reviews

## 2027-01-09, at 1b88c12

I played the built page in Chromium, by keys, mouse and emulated touch, on screens from 320 by 480
and 568 by 270 up. I tried takeovers, double taps, two thumbs, a pause in mid-drag, two tabs, and
damaged or refused storage. On the rules, I ran 3,000 random flights from points in the
demonstrations, tested a random plan from every spot where he can stand, and looked for the plan's
line from every point where he can be. No proved rule broke. I had no real phone or other browser.

### Bugs, worst first

**1. A pause beside the Grand Hotel's sauce panics.**

- **Input:** in the Grand Hotel, press Show me. At 1:07.5, hold → for 1.1 seconds, and press P. His
  middle is at x 443, y 1851. It needs no demonstration: save all seven dishes, stand on the left
  end of the sauce's mat (x 444), lift straight off, and pause at y 1850.
- **Right answer:** the pause shows the line from him to the dining room. README.md says that P
  shows the plan, and that in a pause the line starts from where he is.
- **What it did:** it panicked with "there's no way from …", drew no line, and showed "Something
  went wrong.", which was still up after Resume, Start over and Kitchens. The flight can be resumed.
- **Where:** the search found 145 such points, within x 439 to 457 and y 1847 to 1861, for any next
  stop but the sauce. It found none in the other kitchens.

**2. Retry and Pause ignore a tap while the other thumb is on a pad.**

- **Input:** on a touch screen of 390 by 664, take off in the Bistro. Keep one finger on Left ear,
  and tap Pause or Retry with another. Or crash, and tap Retry last landing in the same way.
- **Right answer:** it pauses or retries, as it does with no finger on a pad, and as P and R do
  with an ear's key held. The game is flown with two thumbs, and SPEC.md says that the last landing
  can always be retried.
- **What it did:** nothing, even once the first finger was lifted. The clock ran on, or the crash's
  card stayed. He has to let go of the pad and tap again.

**3. On a small phone, a double tap on Show me ends the demonstration as it begins.**

- **Input:** on a touch screen of 360 by 560, 320 by 480 or 568 by 270, open the Bistro or the Grand
  Hotel, and tap Show me twice, 150 ms apart.
- **Right answer:** the demonstration plays, as it does at 390 by 664. The player never chose an
  ear, and the page's other buttons ignore the second half of a double tap.
- **What it did:** the second tap fell on Right ear, which had just appeared there, and took over.
  Stop was gone, and he stood at the start with his back turned and the clock running. It looks like
  an ordinary flight, but it can earn no stars.

### For the owner to decide

- **Should a taken-over flight say that it won't count?** One that's taken over at 0:00 looks like
  any other, and only its last card says that it earned nothing.
- **Test my plan can give up on a plan that it's in the middle of winning.** In the Brasserie, plan
  toast, sauce, soup, cake, which passes. Watch it, take over at 0:11.2, pause and test again: it
  "gave up in leg 5 of 5". That happens at 35 of the 1,862 landings in the 152 orders that README.md
  counts as won. README.md allows it, but a player might give up a good flight.
- **At 568 by 270, the advice hides where he has to go.** Standing on the Bistro's sauce with both
  dishes saved, it takes six lines, and covers the whole dining room and his head. At 640 by 300 it
  still covers the dining room.
- **Two settled rules can still cost a player something.** One damaged record hides them all, with
  no warning. And Kitchens throws a flight away without asking, though at 360 by 560 and 568 by 270
  the planner puts it where the right pad is in flight.
