@import "stet/look";
@import "tailwindcss/utilities" source(none);  /* This is only for @custom-variant, below. */
@palette { color: #ffc163; gray: cool }

/* These match the colors in src/draw/colors.stet. */
:root {
  --gold: #ffc163;
  --fig: #b98aff;
  --waterberry: #55b4ff;
  --sourplum: #ff6488;
  --jackalberry: #4fe6b4;
  --font-heading: "Iowan Old Style", Palatino, Georgia, serif;
}

html, body { height: 100%; overflow: hidden; background: #171a2d; }

/* The card and the controls share a column, so the card can have only the room that they leave. The
   clearing is an empty box that takes the rest, and the page measures it to keep the troop in view. */
main { position: fixed; inset: 0; display: flex; flex-direction: column; gap: 0.25rem; padding: 1rem 0.75rem 0.9rem; }
.middle { flex: 1; min-height: 0; display: flex; }
.clearing { flex: 1; }
canvas { position: fixed; inset: 0; width: 100%; height: 100%; touch-action: none; cursor: crosshair; outline-offset: -2px; }

/* The cross at which the keys tap. The page measures it, so it keeps its box while it's hidden. */
.aim { position: fixed; z-index: 1; left: var(--cross-x, 50%); top: var(--cross-y, 50%); width: 25px; height: 25px; margin: -12.5px; pointer-events: none; filter: drop-shadow(0 0 2px black); }
.aim { background: linear-gradient(white 0 0) center / 1px 100% no-repeat, linear-gradient(white 0 0) center / 100% 1px no-repeat; }
canvas:not(:focus-visible) + .aim { visibility: hidden; }

/* The letter at the foot of a tree */
.tag { position: fixed; translate: -50% 3px; min-width: 1.25rem; padding: 0 0.25rem; border: 1px solid; border-radius: 1rem; background: #12121f; color: var(--party); font-size: 0.8rem; line-height: 1.4; text-align: center; pointer-events: none; }

.glass { background: #12121fe0; border: 1px solid #ffffff1c; border-radius: 14px; }
.apology { position: fixed; top: 45%; left: 50%; translate: -50%; width: max-content; padding: 1rem 1.5rem; }

dialog p { color: inherit; }
dialog h3 { margin: 1rem 0 0; font-size: 1rem; }
dialog h2:focus { outline: none; }
.keys p { margin: 0 0 0.5rem; }

/* The title and the legend */
main > header {
  position: fixed;
  inset: 0 0 auto;
  display: block;
  padding: 1rem 1.25rem 3rem;
  background: linear-gradient(#0e0f1ce6, #0e0f1c99 55%, transparent);
  pointer-events: none;
}
h1 { width: fit-content; margin: 0; font-size: 1.6rem; font-weight: 400; color: #fbeed8; }
.legend { display: flex; gap: 1rem; margin: 0.3rem -0.5rem 0; background: #12121ff0; font-size: 0.8rem; color: #c5c3d6; }
.legend li { display: flex; align-items: center; gap: 0.4rem; margin: 0; }
.totals { margin: 0.15rem -0.5rem 0; background: #12121ff0; font-size: 0.8rem; color: #dcd8e6; font-variant-numeric: tabular-nums; }
.legend, .totals { width: fit-content; padding: 0 0.5rem; border-radius: 1rem; }
.key { width: 1.1rem; height: 2px; border-radius: 3px; }
.key.gold { background: var(--gold); }
.key.retreat { background: #999; }
.key.parting { width: 5px; height: 5px; background: white; box-shadow: 0 0 6px white; }
.key.sides { background: linear-gradient(90deg, var(--sourplum), var(--fig), var(--waterberry), var(--jackalberry)); }

/* The controls */
.controls { position: relative; display: grid; justify-items: center; gap: 0.45rem; pointer-events: none; }
.controls > p { margin: 0; padding: 0.15rem 0.7rem; border-radius: 1rem; background: #12121ff0; font-size: 0.85rem; color: #dcd8e6; text-align: center; }
.bar { display: flex; flex-wrap: wrap; align-items: center; justify-content: center; gap: 0.4rem 1.2rem; padding: 0.5rem 0.8rem; pointer-events: auto; }
.bar button[aria-pressed="true"], .angle b { color: var(--gold); }
.angle { width: 11rem; gap: 0; margin: 0; font-size: 0.8rem; font-weight: 400; font-variant-numeric: tabular-nums; }
.zoom button { pointer-events: auto; }

/* The card. It has the class "staging" too while it shows a line-up. */
.troop { position: relative; max-height: 100%; overflow-y: auto; padding: 0.75rem 1rem; font-size: 0.85rem; }
.troop > header { display: flex; align-items: center; justify-content: space-between; gap: 0.4rem; }
.troop > header button { flex: none; padding-inline: 0.5rem; font-size: 0.8rem; }
.troop h2 { margin: 0; font-size: 1.05rem; font-weight: 400; color: #fbeed8; }
.troop p { min-height: 2lh; margin: 0.2rem 0 0; color: #c5c3d6; font-variant-numeric: tabular-nums; }
.troop ul { margin: 0.4rem 0 0; padding: 0; }
.troop li { display: grid; grid-template-columns: 6.4rem 1fr auto; align-items: center; margin: 0; color: var(--party, var(--gold)); }
.troop li > span { display: flex; align-items: center; gap: 0.3rem; }
.troop li > .heads { gap: 2px; }
.side-taken { margin-top: 0.3rem; color: #fbeed8; font-variant-numeric: tabular-nums; }
.heads i { width: 6px; height: 6px; border-radius: 50%; background: currentColor; }
.for-fig { --party: var(--fig); }
.for-waterberry { --party: var(--waterberry); }
.for-sourplum { --party: var(--sourplum); }
.for-jackalberry { --party: var(--jackalberry); }

/* The line-up */
.troop h3 { margin: 0; font: inherit; font-weight: 600; color: #fbeed8; }
.staging .live { margin-top: 0.4rem; padding-top: 0.4rem; border-top: 1px solid #ffffff1c; }
.line-up header { display: flex; align-items: center; gap: 0.6rem; margin-top: 0.3rem; }
.line-up header button { min-width: 4rem; }
.progress { flex: 1; color: #c5c3d6; font-variant-numeric: tabular-nums; }
.line-up li { grid-template-columns: 1fr 2rem 2rem 1.6rem 2rem; min-height: 2rem; }
.line-up li b { grid-column: -3; text-align: center; }
.line-up li button { width: 100%; min-width: 0; height: 2rem; min-height: 0; padding: 0; }
.line-up li button[aria-pressed="true"] { color: var(--party); background: #ffffff24; opacity: 1; }

/* The record */
.record { margin-top: 0.3rem; font-size: 0.75rem; font-variant-numeric: tabular-nums; }
.record table { width: 100%; margin: 0; font-size: inherit; line-height: 1.25; }
.record :is(th, td) { height: auto; padding: 0 2px; border: 0; background: none; font-size: inherit; text-align: center; }
.record th { color: #c5c3d6; font-weight: 400; white-space: normal; }
.record td { white-space: nowrap; }
.record table:has(th:nth-child(6)) { font-size: 0.66rem; }
.wins { margin-top: 0.15rem; color: #fbeed8; }

/* ## Fitting the window

   Every window has just one of three layouts. The sections after that each fit one part of the page,
   and none undoes another.

                      under 500 wide   500 to 820   821 to 1020   over 1020
     over 450 high    stacked          stacked      roomy         roomy
     up to 450 high   stacked          sideways     sideways      roomy, but sideways with a line-up

   The 820 and the 600 below are also in `Camera.is_small`, in src/camera.stet. It says in which
   windows the view keeps the troop in the clearing, so change both places together. */

@custom-variant roomy {
  @media (width > 820px) and (height > 450px) { @slot; }
  @media (width > 1020px) and (height <= 450px) { &:where(:not(:has(.staging))) { @slot; } }
}

@custom-variant stacked {
  @media (width <= 820px) and (height > 450px), (width < 500px) { @slot; }
}

@custom-variant sideways {
  @media (500px <= width <= 1020px) and (height <= 450px) { @slot; }
  @media (width > 1020px) and (height <= 450px) { &:where(:has(.staging)) { @slot; } }
}

/* The card is compact in a narrow window, and with a line-up in a low one. */
@custom-variant compact {
  @media (width <= 820px) { @slot; }
  @media (width > 820px) and (height <= 450px) { &:where(:has(.staging)) { @slot; } }
}

/* The title and the legend give up their room on a short screen, and sooner to a line-up. */
@custom-variant untitled {
  @variant sideways { @slot; }
  @media (width <= 820px) and (height <= 600px) { @slot; }
  @media (width <= 820px) and (height <= 700px) { &:where(:has(.staging)) { @slot; } }
}

/* ### Where the card and the clearing go */
main {
  --card-width: 18.5rem;
  --staging-width: 24rem;
  --sideways-staging-width: min(var(--staging-width), 55%);
  --title-room: 3.6rem;

  /* The card is at the top right, and the title is over the clearing. */
  @variant roomy {
    .middle { flex-direction: row-reverse; }
    .troop { align-self: start; width: var(--card-width); margin-right: 0.25rem; }
    .staging { width: min(var(--staging-width), 100vw - 29rem); }
    .clearing { margin-top: 4.5rem; }
  }

  /* The card is above the clearing, and scrolls before it takes the last of the savanna. */
  @variant stacked {
    .middle { flex-direction: column; }
    .troop { margin-top: var(--title-room); }
    .staging + .clearing { min-height: 9rem; }
  }

  /* The card is at the left, and the clearing is beside it, above the zoom buttons. */
  @variant sideways {
    padding-block: 0.4rem;
    .troop { align-self: start; width: min(var(--card-width), 50%); }
    .staging { width: var(--sideways-staging-width); }
    .clearing { margin-bottom: 2rem; }
  }

  @variant untitled {
    --title-room: 0rem;
    > header { display: none; }
  }
}

/* ### Where the keyboard's cross goes

   It's in the middle of the window, unless the card could reach it there. Its place depends on the
   window alone, so it stays on its tree as the card grows. */

/* On an upright phone it's above the controls, which take more rows in a narrower one. The card
   scrolls before it would reach the cross. */
@media (width <= 820px) and (height >= 451px) {
  main { --cross-y: min(100dvh - var(--below-cross, 13.5rem), max(50dvh, 36rem)); }
  .troop { max-height: min(100%, var(--cross-y) - 3.25rem - var(--title-room)); }
}

@media (width <= 500px) {
  main { --below-cross: 17rem; }
}

/* On a sideways phone it's beside the card at its widest, which is with a line-up. */
@media (500px <= width <= 1020px) and (height <= 450px) {
  main { --cross-x: max(50%, var(--sideways-staging-width) + 4rem); --cross-y: 30%; }
}

/* ### What's on the card */

/* The parties go side by side, and their buttons are put away while they're locked. */
main {
  @variant compact {
    .troop { padding: var(--card-padding, 0.5rem) 0.75rem; font-size: 0.78rem; }
    .troop li > .heads { display: none; }
    .troop ul, .troop li { display: flex; flex-wrap: wrap; gap: 0 0.35rem; }
    .troop ul { margin: 0; column-gap: 0.8rem; }
    .side-taken { margin: 0; }
    .staging .live { min-height: 4lh; margin-top: 0.2rem; padding-top: 0.2rem; }
    .staging .live h3 { float: left; margin-right: 0.4rem; }
    .staging .live p { min-height: 0; margin: 0; }
    .line-up header { margin: 0; }
    .line-up:not(.locked) ul { gap: 0.3rem; margin-top: 0.2rem; }
    .line-up:not(.locked) li { flex: 1 1 6.6rem; display: grid; grid-template: auto 2rem / 1fr 1fr 1rem 1fr; gap: 0; max-width: 9rem; border-radius: 8px; background: #ffffff0d; }
    .line-up:not(.locked) li > span { grid-column: 1 / -1; justify-content: center; }
    .line-up:not(.locked) li:last-child b { grid-column: 1 / -1; }
    .line-up.locked li { min-height: 0; }
    .line-up.locked button.icon[aria-pressed="true"] { width: auto; height: auto; background: none; }
    .line-up.locked button.icon:not([aria-pressed="true"]) { display: none; }
    .record { margin-top: 0.1rem; font-size: 0.72rem; }
  }
}

/* The lowest phones can't spare much padding, or a second line for a short sentence. */
@media (width <= 820px) and (height <= 400px) {
  .troop { --card-padding: 0.25rem; }
  .troop p { min-height: 0; margin: 0; }
}

/* A phone has no room for the heading, so Call home goes beside whatever comes first. */
@media (width <= 820px), (height <= 450px) {
  .troop h2 { display: none; }
  .troop > header { float: right; margin-left: 0.4rem; }
}

/* Between Stop and Call home, a narrow card has room for the progress or for "Line-up". */
@media (width <= 389px), (width <= 700px) and (height <= 450px) {
  .line-up.locked h3 { display: none; }
}

/* ### The title and the legend */
@media (width <= 820px) {
  h1 { font-size: 1.25rem; }
  .totals, .legend .minor { display: none; }
}

@media (width <= 350px) {
  .legend { gap: 0.6rem; font-size: 0.7rem; }
}

/* ### The controls */

/* Four tools have to fit in one row, and on a phone the rest of the bar in another. */
@media (width <= 900px) {
  .bar { gap: 0.3rem var(--bar-gap, 0.5rem); padding: 0.4rem var(--bar-padding, 0.5rem); }
  .bar .segmented button { gap: 0.25rem; padding-inline: 0.45rem; font-size: 0.85rem; }
  .angle { width: 9.2rem; font-size: 0.75rem; }
}

/* Squeezed like this, the bar of a small phone that's held sideways needs only one row. */
@media (width <= 350px), (width <= 650px) and (height <= 450px) {
  .bar { --bar-gap: 0.25rem; --bar-padding: 0.3rem; }
  .bar .segmented svg { display: none; }
}

/* The zoom buttons have the corner if the bar leaves it free. Otherwise they ride on top of the bar,
   which grows as it wraps, and more on a touch screen. */
@media (width > 1020px) {
  .zoom { position: fixed; right: 0.5rem; bottom: 0.5rem; pointer-events: auto; }
}

@media (width <= 1020px) {
  .zoom { position: relative; inset: 0.5rem -0.5rem auto auto; order: -1; justify-self: stretch; height: var(--zoom-row, 2rem); }
}

/* In a low window they get no row of their own, and a card that's as wide as the window makes way. */
@media (500px <= width) and (height <= 450px), (height <= 400px) {
  .zoom { --zoom-row: 0; }
}

@media (width < 500px) and (height <= 400px) {
  .troop:not(.staging) { margin-right: 7rem; }
}

/* ### The help. A narrow window may have a keyboard, but a phone seldom does. */
@media (width <= 640px) and (pointer: coarse) {
  .keys { display: none; }
}
