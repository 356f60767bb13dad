@import "stet/look";
@palette { color: #ffc163; gray: cool }

/* These match the colors in src/draw/colors.stet. */
:root {
  --gold: #ffc163;
  --fig: #b98aff;
  --waterberry: #55b4ff;
  --sourplum: #ff6488;
  --jackalberry: #4fe6b4;
  --font-heading: "Iowan Old Style", Palatino, Georgia, serif;
}

html, body { height: 100%; overflow: hidden; background: #171a2d; }

/* The card and the controls share a column, so the card can have only the room that they leave. */
main { position: fixed; inset: 0; display: flex; flex-direction: column; gap: 0.25rem; padding: 1rem 0.75rem 0.9rem; }
.middle { flex: 1; min-height: 0; display: flex; flex-direction: row-reverse; }
.clearing { flex: 1; margin-top: 4.5rem; }
canvas { position: fixed; inset: 0; width: 100%; height: 100%; touch-action: none; cursor: crosshair; outline-offset: -2px; }

/* The cross at which the keys tap. The page measures it, so it keeps its box while it's hidden. */
.aim { position: fixed; z-index: 1; left: var(--cross-x, 50%); top: var(--cross-y, 50%); width: 25px; height: 25px; margin: -12.5px; pointer-events: none; filter: drop-shadow(0 0 2px black); }
.aim { background: linear-gradient(white 0 0) center / 1px 100% no-repeat, linear-gradient(white 0 0) center / 100% 1px no-repeat; }
canvas:not(:focus-visible) + .aim { visibility: hidden; }

/* The letter at the foot of a tree */
.tag { position: fixed; translate: -50% 3px; min-width: 1.25rem; padding: 0 0.25rem; border: 1px solid; border-radius: 1rem; background: #12121f; color: var(--party); font-size: 0.8rem; line-height: 1.4; text-align: center; pointer-events: none; }

.glass { background: #12121fe0; border: 1px solid #ffffff1c; border-radius: 14px; }
.apology { position: fixed; top: 45%; left: 50%; translate: -50%; width: max-content; padding: 1rem 1.5rem; }

dialog p { color: inherit; }
dialog h3 { margin: 1rem 0 0; font-size: 1rem; }
dialog h2:focus { outline: none; }
.keys p { margin: 0 0 0.5rem; }

/* A narrow window may have a keyboard, but a phone seldom does. */
@media (max-width: 640px) and (pointer: coarse) {
  .keys { display: none; }
}

/* The title and the legend */
main > header {
  position: fixed;
  inset: 0 0 auto;
  display: block;
  padding: 1rem 1.25rem 3rem;
  background: linear-gradient(#0e0f1ce6, #0e0f1c99 55%, transparent);
  pointer-events: none;
}
h1 { width: fit-content; margin: 0; font-size: 1.6rem; font-weight: 400; color: #fbeed8; }
.legend { display: flex; gap: 1rem; margin: 0.3rem -0.5rem 0; background: #12121ff0; font-size: 0.8rem; color: #c5c3d6; }
.legend li { display: flex; align-items: center; gap: 0.4rem; margin: 0; }
.totals { margin: 0.15rem -0.5rem 0; background: #12121ff0; font-size: 0.8rem; color: #dcd8e6; font-variant-numeric: tabular-nums; }
.legend, .totals { width: fit-content; padding: 0 0.5rem; border-radius: 1rem; }
.key { width: 1.1rem; height: 2px; border-radius: 3px; }
.key.gold { background: var(--gold); }
.key.retreat { background: #999; }
.key.parting { width: 5px; height: 5px; background: white; box-shadow: 0 0 6px white; }
.key.sides { background: linear-gradient(90deg, var(--sourplum), var(--fig), var(--waterberry), var(--jackalberry)); }

/* The controls */
.controls { position: relative; display: grid; justify-items: center; gap: 0.45rem; pointer-events: none; }
.controls > p { margin: 0; padding: 0.15rem 0.7rem; border-radius: 1rem; background: #12121ff0; font-size: 0.85rem; color: #dcd8e6; text-align: center; }
.bar { display: flex; flex-wrap: wrap; align-items: center; justify-content: center; gap: 0.4rem 1.2rem; padding: 0.5rem 0.8rem; pointer-events: auto; }
.bar button[aria-pressed="true"], .angle b { color: var(--gold); }
.angle { width: 11rem; gap: 0; margin: 0; font-size: 0.8rem; font-weight: 400; font-variant-numeric: tabular-nums; }
.zoom { position: fixed; right: 0.5rem; bottom: 0.5rem; pointer-events: auto; }

/* The watched troop */
.troop { position: relative; align-self: start; width: 18.5rem; max-height: 100%; margin-right: 0.25rem; overflow-y: auto; padding: 0.75rem 1rem; font-size: 0.85rem; }
.troop > header { display: flex; align-items: center; justify-content: space-between; gap: 0.4rem; }
.troop > header button { flex: none; padding-inline: 0.5rem; font-size: 0.8rem; }
.troop h2 { margin: 0; font-size: 1.05rem; font-weight: 400; color: #fbeed8; }
.troop p { min-height: 2lh; margin: 0.2rem 0 0; color: #c5c3d6; font-variant-numeric: tabular-nums; }
.troop ul { margin: 0.4rem 0 0; padding: 0; }
.troop li { display: grid; grid-template-columns: 6.4rem 1fr auto; align-items: center; margin: 0; color: var(--party, var(--gold)); }
.troop li > span { display: flex; align-items: center; gap: 0.3rem; }
.troop li > .heads { gap: 2px; }
.side-taken { margin-top: 0.3rem; color: #fbeed8; font-variant-numeric: tabular-nums; }
.heads i { width: 6px; height: 6px; border-radius: 50%; background: currentColor; }
.for-fig { --party: var(--fig); }
.for-waterberry { --party: var(--waterberry); }
.for-sourplum { --party: var(--sourplum); }
.for-jackalberry { --party: var(--jackalberry); }

/* The line-up */
.staging { width: min(24rem, 100vw - 29rem); }
.troop h3 { margin: 0; font: inherit; font-weight: 600; color: #fbeed8; }
.staging .live { margin-top: 0.4rem; padding-top: 0.4rem; border-top: 1px solid #ffffff1c; }
.line-up header { display: flex; align-items: center; gap: 0.6rem; margin-top: 0.3rem; }
.line-up header button { min-width: 4rem; }
.progress { flex: 1; color: #c5c3d6; font-variant-numeric: tabular-nums; }
.line-up li { grid-template-columns: 1fr 2rem 2rem 1.6rem 2rem; min-height: 2rem; }
.line-up li b { grid-column: -3; text-align: center; }
.line-up li button { width: 100%; min-width: 0; height: 2rem; min-height: 0; padding: 0; }
.line-up li button[aria-pressed="true"] { color: var(--party); background: #ffffff24; opacity: 1; }

/* The record */
.record { margin-top: 0.3rem; font-size: 0.75rem; font-variant-numeric: tabular-nums; }
.record table { width: 100%; margin: 0; font-size: inherit; line-height: 1.25; }
.record :is(th, td) { height: auto; padding: 0 2px; border: 0; background: none; font-size: inherit; text-align: center; }
.record th { color: #c5c3d6; font-weight: 400; white-space: normal; }
.record td { white-space: nowrap; }
.record table:has(th:nth-child(6)) { font-size: 0.66rem; }
.wins { margin-top: 0.15rem; color: #fbeed8; }

@media (max-width: 820px) {
  h1 { font-size: 1.25rem; }
  .totals, .legend .minor { display: none; }
  .middle { flex-direction: column; }
  .clearing { margin: 0; }
  .troop { --above-card: 3.6rem; align-self: stretch; width: auto; margin: var(--above-card) 0 0; padding: 0.5rem 0.75rem; font-size: 0.78rem; }
  .troop h2, .troop li > .heads { display: none; }
  .troop ul, .troop li { display: flex; flex-wrap: wrap; gap: 0 0.35rem; }
  .troop ul { margin: 0; column-gap: 0.8rem; }
  .side-taken { margin: 0; }

  /* The card scrolls before it takes the last of the savanna. */
  .staging + .clearing { min-height: 9rem; }
}

/* With no heading to share a row with, Call home goes beside whatever comes first on the card. */
@media (max-width: 820px), (max-height: 450px) {
  .troop > header { float: right; margin-left: 0.4rem; }
}

/* On a phone the parties go side by side, and their buttons are put away while they're locked. */
@media (max-width: 820px), (max-height: 450px) {
  .staging { padding: 0.5rem 0.75rem; font-size: 0.78rem; }
  .staging li > .heads { display: none; }
  .staging ul, .staging li { display: flex; flex-wrap: wrap; gap: 0 0.35rem; }
  .staging ul { margin: 0; column-gap: 0.8rem; }
  .staging .side-taken { margin: 0; }
  .staging .live { min-height: 4lh; margin-top: 0.2rem; padding-top: 0.2rem; }
  .staging .live h3 { float: left; margin-right: 0.4rem; }
  .staging .live p { min-height: 0; margin: 0; }
  .line-up header { margin: 0; }
  .line-up:not(.locked) ul { gap: 0.3rem; margin-top: 0.2rem; }
  .line-up:not(.locked) li { flex: 1 1 6.6rem; display: grid; grid-template: auto 2rem / 1fr 1fr 1rem 1fr; gap: 0; max-width: 9rem; border-radius: 8px; background: #ffffff0d; }
  .line-up:not(.locked) li > span { grid-column: 1 / -1; justify-content: center; }
  .line-up:not(.locked) li:last-child b { grid-column: 1 / -1; }
  .line-up.locked li { min-height: 0; }
  .line-up.locked button.icon[aria-pressed="true"] { width: auto; height: auto; background: none; }
  .line-up.locked button.icon:not([aria-pressed="true"]) { display: none; }
  .record { margin-top: 0.1rem; font-size: 0.72rem; }
}

/* Between Stop and Call home, a narrow card has room for the progress or the heading. */
@media (max-width: 389px), (max-width: 700px) and (max-height: 450px) {
  .line-up.locked h3 { display: none; }
}

/* Four tools have to fit in one row, and on a phone the rest of the bar in another. */
@media (max-width: 900px) {
  .bar { gap: 0.3rem 0.5rem; padding: 0.4rem 0.5rem; }
  .bar .segmented button { gap: 0.25rem; padding-inline: 0.45rem; font-size: 0.85rem; }
  .angle { width: 9.2rem; font-size: 0.75rem; }
}

/* Squeezed like this, the bar of a small phone that's held sideways needs only one row. */
@media (max-width: 350px), (max-width: 650px) and (max-height: 450px) {
  .bar { column-gap: 0.25rem; padding-inline: 0.3rem; }
  .bar .segmented svg { display: none; }
}

@media (max-width: 350px) {
  .legend { gap: 0.6rem; font-size: 0.7rem; }
}

/* The bar grows as it wraps, and more on a touch screen, so the zoom buttons ride on top of it. */
@media (max-width: 1020px) {
  .zoom { position: relative; inset: 0.5rem -0.5rem auto auto; order: -1; justify-self: stretch; height: 2rem; pointer-events: none; }
  .zoom button { pointer-events: auto; }
}

/* A phone that's held sideways */
@media (max-height: 450px) {
  .troop h2 { display: none; }
}

@media (max-width: 820px) and (max-height: 400px) {
  .troop { margin-right: 7rem; padding-block: 0.25rem; }
  .troop p { min-height: 0; margin: 0; }
  .zoom { height: 0; }
}

/* On a short screen, a staged debate needs the title's room, and on the shortest any troop does. */
@media (max-width: 820px) and (max-height: 700px), (max-height: 450px) {
  main:has(.staging) > header { display: none; }
  .staging, .staging + .clearing { --above-card: 0rem; margin: 0; }
}

@media (max-width: 820px) and (max-height: 600px), (max-width: 1020px) and (max-height: 450px) {
  main > header { display: none; }
  .troop, .clearing { --above-card: 0rem; margin-top: 0; }
}

/* Sideways, they go beside the card. */
@media (min-width: 500px) and (max-height: 450px) {
  main:has(.staging) { padding-block: 0.4rem; }
  .middle:has(.staging) { flex-direction: row; }
  .troop.staging { align-self: start; width: min(24rem, 55%); }
  .staging + .clearing { min-height: 0; margin-bottom: 2rem; }
}

@media (min-width: 500px) and (max-width: 1020px) and (max-height: 450px) {
  main { padding-block: 0.4rem; }
  .middle { flex-direction: row; }
  .troop { align-self: start; width: min(18.5rem, 50%); margin: 0; }
  .clearing { margin-bottom: 2rem; }
  .zoom { height: 0; }
}

/* Where the card could reach the middle of the window, the cross goes below it or beside it. Its
   place depends on the window alone, so it stays on its tree as the card grows. */
@media (max-width: 820px) and (min-height: 451px) {
  main { --cross-y: min(100dvh - var(--below-cross, 13.5rem), max(50dvh, 36rem)); }
  .troop { max-height: min(100%, var(--cross-y) - 3.25rem - var(--above-card)); }
}

@media (max-width: 500px) {
  main { --below-cross: 17rem; }
}

@media (min-width: 500px) and (max-width: 1020px) and (max-height: 450px) {
  main { --cross-x: max(50%, min(24rem, 55%) + 4rem); --cross-y: 30%; }
}
