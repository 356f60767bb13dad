# Reviews

## 2027-01-08, at 9de7bde

I found one bug, in the phone layout. I found none in how the baboons decide, in staging or in calling.

### Bug: on a small phone, or one held sideways, the controls hide the watched troop
- **Input.** Open the page with a touch screen at 320x568, 667x375 or 844x390, and pause. Leave Plant in hand, and don't move the view.
- **Right answer.** The troop and its three trees show. TICKET.md says "It has to fit on a phone, where I must still see the troop and its trees", and README.md counts these among the phones that it fits.
- **What it did.** At all three sizes the rock is under the status line and the bar, with most of the troop, so a troop that's called home walks out of sight. At 320x568 the card also hides the sourplum and the jackalberry, and the window's edge cuts the waterberry in half. At 667x375 the sourplum is behind the legend and the card. At 390x760, the size in the ticket's case, everything shows.

### For the owner to decide
These look deliberate, or README.md names them. I tried each one.
1. **Should the view move when the line-up covers a tree?** At 390x760, pick Stage and tap the opening troop's waterberry, sourplum and jackalberry. The third party adds a row to the card, which then covers the last two of those and another ringed tree. Picking Stage again brings them back, but nothing says so on the page.
2. **Is it enough that the card scrolls?** At 320x568 with five lines in the record, the fifth is cut off, and the wins and the live count are out of sight. After a call, the part that shows says "Waiting for this journey to end.", and not "They've been called home."
3. **Should Show all keep clear of the card?** At 1280x800, three troops' rocks end up under it, and so does the middle of the ring if one of them is watched.
4. **Should a run count if it's called home after everyone has eaten?** It gets no line and no win, though its counts are final by then. So a viewer who calls to skip each walk home records nothing.

### What I tried
- Eight hours of the whole world's time, with a random viewer who planted, felled, staged, watched, changed the angle and made 367 calls. Nothing panicked. No called animal ate or changed its memory, every called troop was home in about 10 seconds or less, and the longest journey took 85.
- 7,050 random line-ups, across all 235 troops and at angles from 20° to 160°, run twice each. Every run ended, and every line's counts added up to its troop.
- Planting 479 trees around one rock, and felling them ten minutes later. Everyone remembered the same trees as before.
- Watching each troop at 390x760. Its rock and its trees were always between the card and the status line.
- In Chromium: `c` with the slider focused, with the help open, with Ctrl and while the GPU was lost; the keys after Call home had disabled itself; a drag that ends on the card; a right click; and 150 random steps. All behaved well. I had no real phone or GPU.
- Eight mistakes planted together in a copy, with which all 252 claims were still proved. The card reported on the wrong troop, named the wrong trees, crowned the wrong parties and swapped what was kept with what was dropped. Stop didn't always stop, the alpha couldn't be placed, and setting the angle cleared the record. Those going home were fed, and rested wherever they stood. The program has none of these mistakes, but README.md could be read as ruling most of them out by proof.

## 2027-01-08, at c365240

I looked where the review above didn't: at Watch, at doing things twice, at desktop and zoomed windows, and at the drawing. I found two bugs, both in the controls, and none in how the baboons decide.

### Bug 1: a double click with Watch picks another troop, and can lose the record
- **Input.** Open the page at 1280x800, pause, and pick Watch. Double-click the rock at (278, 300), with 0.2 seconds between the clicks.
- **Right answer.** The troop of 14 that lives there is watched, as it is after one click. The status line says "Tap a troop to follow how it decides", and the pointer hasn't moved.
- **What it did.** It ended up watching a troop of 17. All four neighbors that I tried went wrong, with gaps from 0.15 to 0.4 seconds, and so did a double tap at 390x760. In a test that went from each troop to the neighbors in its view, 247 of 284 double clicks ended on the wrong troop.
- **Input that loses the record.** In the opening scene, stage waterberry 2 and jackalberry 4, press Go, and pause with four runs recorded. Pick Watch, drag the ground 400 pixels left and 200 up, and double-click the troop's own rock, now at (212, 360).
- **Right answer.** The staging and the record stay, as they do after one click. The staging ticket says "Watching the same troop changes nothing."
- **What it did.** It watched a troop of 14. The staging stopped, and the line-up and the record were gone, with no word of it and no way to get them back.

### Bug 2: in a low window, the card covers the keyboard's cross
- **Input.** Open the page at 640x400, which is a window of 1280x800 at 200% zoom. Press `k`, `n`, Enter, `n`, Enter and `n`.
- **Right answer.** The cross shows, on the next tree. The staging ticket says "All of this works by keyboard", and the cross is all that tells which tree Enter will add.
- **What it did.** With two parties the card covers the cross and its tree, which show only dimly through it. The right half of the window is free. With four parties the cross is covered at 512x384 and 640x360 too, and at 683x325 it's covered as soon as Stage is picked.

### For the owner to decide
These may be deliberate. I tried each one.
1. **Should a tap that isn't on a troop clear the record?** Watch takes the nearest rock or animal, however far off. With the record above, a tap on the line-up's own jackalberry, while nobody is at it, watches the neighbors and clears everything. Even a tap on a rock can pick another troop that's passing, which happened at 15 of the 235 rocks in five minutes.
2. **Should a double click with Fell take two trees?** After Show all at 1280x800, one at (500, 400) fells a sourplum and then a jackalberry. The status line ends up naming only the second, and a felling can't be undone.

### What I tried
- The dashed curve against where the foremost follower really broke off, for 21,851 forks at five angles, with and without 638 more trees. There was always a curve. Only 17 forks were more than 8 paces from the middle of a dash, all at 20° with the extra trees. In the same runs, the card never said "They've made up their minds" while someone still had two proposals to weigh.
- Two hours of the world's time in Chromium, counting GPU buffers, textures and the heap. They level off once the first tracks have faded.
- 26 window sizes from 320x256 to 3440x1300, with Plant, and with Stage before, during and after runs of four parties. Apart from bug 2, panels overlapped only at 320x256. At 834x1112 with Stage, the card takes 3 pixels off the end of the totals' background after half an hour.
- Pixel ratios of 2 and 3, windows of 1x1 and 9000x600, a pinch with both fingers on one spot, and `n`, `g`, `s`, `w` and `f` with the help open. Nothing went wrong. I had no real phone or GPU.
- The opening savanna's 645 trees. No two are within 12 paces, though two of them stand within 6 paces of a rock.
