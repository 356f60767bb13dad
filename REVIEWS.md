# Reviews

## 2027-01-08, at 9de7bde

I found one bug, in the phone layout. I found none in how the baboons decide, in staging or in calling.

### Bug: on a small phone, or one held sideways, the controls hide the watched troop
- **Input.** Open the page with a touch screen at 320x568, 667x375 or 844x390, and pause. Leave Plant in hand, and don't move the view.
- **Right answer.** The troop and its three trees show. TICKET.md says "It has to fit on a phone, where I must still see the troop and its trees", and README.md counts these among the phones that it fits.
- **What it did.** At all three sizes the rock is under the status line and the bar, with most of the troop, so a troop that's called home walks out of sight. At 320x568 the card also hides the sourplum and the jackalberry, and the window's edge cuts the waterberry in half. At 667x375 the sourplum is behind the legend and the card. At 390x760, the size in the ticket's case, everything shows.

### For the owner to decide
These look deliberate, or README.md names them. I tried each one.
1. **Should the view move when the line-up covers a tree?** At 390x760, pick Stage and tap the opening troop's waterberry, sourplum and jackalberry. The third party adds a row to the card, which then covers the last two of those and another ringed tree. Picking Stage again brings them back, but nothing says so on the page.
2. **Is it enough that the card scrolls?** At 320x568 with five lines in the record, the fifth is cut off, and the wins and the live count are out of sight. After a call, the part that shows says "Waiting for this journey to end.", and not "They've been called home."
3. **Should Show all keep clear of the card?** At 1280x800, three troops' rocks end up under it, and so does the middle of the ring if one of them is watched.
4. **Should a run count if it's called home after everyone has eaten?** It gets no line and no win, though its counts are final by then. So a viewer who calls to skip each walk home records nothing.

### What I tried
- Eight hours of the whole world's time, with a random viewer who planted, felled, staged, watched, changed the angle and made 367 calls. Nothing panicked. No called animal ate or changed its memory, every called troop was home in about 10 seconds or less, and the longest journey took 85.
- 7,050 random line-ups, across all 235 troops and at angles from 20° to 160°, run twice each. Every run ended, and every line's counts added up to its troop.
- Planting 479 trees around one rock, and felling them ten minutes later. Everyone remembered the same trees as before.
- Watching each troop at 390x760. Its rock and its trees were always between the card and the status line.
- In Chromium: `c` with the slider focused, with the help open, with Ctrl and while the GPU was lost; the keys after Call home had disabled itself; a drag that ends on the card; a right click; and 150 random steps. All behaved well. I had no real phone or GPU.
- Eight mistakes planted together in a copy, with which all 252 claims were still proved. The card reported on the wrong troop, named the wrong trees, crowned the wrong parties and swapped what was kept with what was dropped. Stop didn't always stop, the alpha couldn't be placed, and setting the angle cleared the record. Those going home were fed, and rested wherever they stood. The program has none of these mistakes, but README.md could be read as ruling most of them out by proof.
