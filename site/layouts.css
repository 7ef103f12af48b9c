/* Where each part of the page goes, in a window of any size. No other sheet asks for that size.

   A window has one of three layouts:

     Wide        Wider than it's tall, and at least 568 wide. The instruments and the small map are
                 to either side of the kitchen, and a panel is to the right of the tower.
     Small wide  Wider than it's tall, and under 568 wide. It has one narrow column of instruments.
     Upright     At least as tall as it's wide. The instruments are along the top, and a panel is
                 below the tower.

   A panel is the title's card or the planner. The last two layouts are both "narrow".

   The rules for Wide come first, and every window starts from them. Then come the ways to save room
   in a low window, which add up as it gets lower, and last what a narrow window changes.
   layout.tests tries a window just past each size that's named here.

   Each selector starts with `main`, so as to outweigh the other sheets, which are loaded later. */

/* Wide */

:root {
  /* The column of instruments, as it usually is and in a low window. */
  --instruments-left: 20px;
  --instruments-width: 190px;
  --low-instruments-width: 170px;

  /* The kitchen and the advice keep this far from the sides, to clear the instruments and the map. */
  --side-room: calc(var(--instruments-left) + var(--instruments-width));

  /* No card covers Retry or Pause, which are to the left of --card-left, or else above --card-top. */
  --card-left: calc(var(--side-room) + 10px);
  --card-top: 7%;

  /* Nor does it go where the pads are, since a thumb may still be tapping when it appears. */
  --pad-height: clamp(68px, 100vh - 240px, 104px);
  --pad-margin: 20px;
  --above-pads: calc(var(--pad-margin) + var(--pad-height) + 10px);
  --card-bottom: var(--above-pads);

  --panel-width: 440px;
}

/* The picture spills out of the stage to fill the window. The stage says where the tower goes. */
main .stage { inset: 0 var(--side-room) }

main:is(.title, .planning) .stage {
  inset: 0 calc(var(--panel-width) + max(40px, 50vw - 580px)) 0 max(0px, 50vw - 620px);
}

main :is(.title-card, .planner) {
  top: 50%;
  right: max(24px, 50vw - 600px);
  width: var(--panel-width);
  translate: 0 -50%;
}

main .title-card { max-height: calc(100% - 24px) }
main .planner { max-height: calc(100% - 32px) }

main .instruments { top: 20px; left: var(--instruments-left); width: var(--instruments-width) }
main .minimap { top: 20px; right: 20px; width: 170px; max-height: calc(100% - 170px) }
main .advice { inset: auto var(--side-room) 14px }

main .pad { bottom: var(--pad-margin); width: 170px; height: var(--pad-height) }
main .pad.left { left: 20px }
main .pad.right { right: 20px }

main .outcome {
  inset: var(--card-top) 12px var(--card-bottom) max(var(--card-left), 50% - 250px);
  max-width: 500px;
  max-height: calc(100% - var(--card-bottom) - var(--card-top));
}

/* From this width up, a card fits between the pads. */
@media (orientation: landscape) and (min-width: 940px) {
  :root { --card-bottom: 4% }
}

/* Low windows. An upright one is as short of room, so it shares the first two. */

/* The figures are smaller, and the buttons are just icons. */
@media (max-height: 620px), (orientation: portrait) {
  main .instruments { top: 8px; width: var(--low-instruments-width); grid-template-columns: 110px 1fr; gap: 6px }
  main .instruments dl { order: 1; grid-column: span 2; padding: 4px 10px; gap: 0 }
  main .instruments dl div { padding: 0; border: 0 }
  main .instruments dd { font-size: 1rem }
  main .commands :is(span, kbd) { display: none }
  main .advice { font-size: 0.9rem; padding: 6px 14px }
}

/* The whole planner scrolls, and its buttons come before the tickets. The leg's name stays at its
   top, so that it's always seen with the tower. */
@media (max-height: 600px), (orientation: portrait) {
  main .planner { overflow: auto; font-size: 0.9rem }
  main .planner.has-legs { padding-top: 0; scroll-padding: 96px 0 8px }
  main .tickets { overflow: visible; order: 1 }
  main .settings { order: 2 }

  main .stepper {
    position: sticky;
    top: 0;
    z-index: 2;
    order: -1;
    margin-inline: -8px;
    padding: 8px 8px 6px;
    border-bottom: 1px solid #d9c9b0;
    background: var(--paper);
  }
}

/* The cards are smaller. A demonstration's advice takes two lines, so it moves to the top. */
@media (max-height: 540px) {
  :root { --card-left: calc(var(--instruments-left) + var(--low-instruments-width) + 8px); --card-top: 6px }
  main .outcome.paper { gap: 4px; padding: 8px; font-size: 0.9rem }
  main .outcome h2 { font-size: 1.4rem }
  main .outcome button { flex: 1 1 80px; height: auto; padding: 4px 8px; line-height: 1.15; white-space: normal }
  main .outcome .star { font-size: 1.6rem }
  main .inviting { top: 8px; bottom: auto }
}

/* The title is smaller, as it is in a narrow window. */
@media (max-height: 500px) {
  main .title-card h1 { font-size: 2.3rem }
  main .title-card header svg { width: 68px }
}

/* A small pad has to fit its keys' names too. */
@media (max-height: 479px), (max-width: 567px) {
  main .pad { line-height: 1.05 }
}

/* There's no room below the ground floor for any advice, which would hide him there. */
@media (max-height: 400px) {
  :root { --pad-margin: 12px }
  main .advice { top: 8px; bottom: auto }
}

/* Narrow windows have no small map, and their pads share the whole width. */

@media (orientation: portrait), (max-width: 567px) {
  main .minimap { display: none }
  main .pad { width: calc(50% - 18px) }
  main .pad.left { left: 12px }
  main .pad.right { right: 12px }
  main .paper { padding: 14px; gap: 10px }
  main h2 { font-size: 1.5rem }
  main .title-card h1 { font-size: 2.3rem }
  main .title-card header svg { width: 68px }
  main .title-card p { font-size: 0.9rem }
  main .instruments dl { order: 0; grid-column: auto }

  /* Small wide */
  @media (orientation: landscape) {
    :root {
      --instruments-left: 8px;
      --instruments-width: 124px;
      --side-room: calc(var(--instruments-left) + var(--instruments-width) + 8px);
      --card-left: var(--side-room);
      --pad-height: 68px;
      --pad-margin: 12px;
      --panel-width: 70%;
    }

    main .stage { inset: 40px 4px 76px var(--side-room) }
    main:is(.title, .planning) .stage { inset: 0 calc(var(--panel-width) + 12px) 0 4px }
    main :is(.title-card, .planner) { right: 8px }
    main .planner { max-height: calc(100% - 16px) }
    main .planner.has-legs { scroll-padding-top: 120px }
    main .instruments { width: var(--instruments-width); grid-template-columns: 1fr }
    main .instruments > .gauge { width: 96px; justify-self: center }
    main .commands { grid-template-columns: 1fr 1fr }
    main .advice { inset: 8px 8px auto var(--side-room); font-size: 0.8rem }
  }

  /* Upright */
  @media (orientation: portrait) {
    :root {
      --card-left: 12px;
      --card-top: 120px;
      --pad-height: 92px;
      --pad-margin: 16px;
      --title-height: 62%;
      --planner-height: 50%;
    }

    main .stage { inset: 84px 0 150px }
    main.title .stage { inset: 0 0 var(--title-height) }
    main.planning .stage { inset: 0 0 calc(var(--planner-height) + 8px) }
    main :is(.title-card, .planner) { inset: auto 8px 8px; width: auto; translate: none }
    main .title-card { max-height: var(--title-height) }
    main .planner { max-height: var(--planner-height) }
    main .instruments { inset: 8px 8px auto; width: auto; grid-template-columns: 104px 1fr auto; align-items: start; gap: 8px }
    main .instruments dl { max-width: 200px }
    main .advice { inset: auto 12px var(--above-pads) }

    @media (max-height: 540px) {
      :root { --card-top: 108px }
    }

    @media (max-height: 479px) {
      :root { --pad-height: 68px; --pad-margin: 12px }
      main .stage { bottom: 134px }
    }
  }
}

/* In the narrowest planners, upright or small wide, the longest names leave no room for a picture. */
@media (max-width: 349px), (orientation: landscape) and (max-width: 479px) {
  main .ticket { gap: 4px }
  main .ticket svg { display: none }
}
