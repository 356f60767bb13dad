# The Troop Makes Up Its Mind

This world lets you watch baboons decide where to go, and try out what changes their minds. It's a savanna at dusk with 235 troops, drawn in your browser by WebGPU.

A hungry baboon proposes a fruit tree by walking toward it and looking back. The others take a middle course until the proposals are too far apart, and then pick the direction with the most supporters. Their tracks build up into forks, which are gold where they compromised, have a white dot where each one gave that up, and go on in the color of the fruit that it chose.

## Running it

You need Stet, and a browser that has WebGPU.

```sh
stet run     # serves the page at http://127.0.0.1:8080
stet test    # runs the tests, some of them in Chromium
stet prove   # proves the claims
```

The bar has tools to **Plant** a tree, **Fell** one, **Watch** a troop and **Stage** a debate. Its slider sets the widest angle of a compromise, from 20° to 160°. Its buttons pause the world, run it eight times as fast and sweep the tracks away. Drag, scroll or pinch to roam, and press `?` for the keys.

## An example: two against four

1. Run `stet run`, and open http://127.0.0.1:8080 in a large window. The card says "Watching a troop of 15", and a white ring marks that troop's rock.
2. Press **Stage**. Seven trees get rings.
3. Click twice on the waterberry, which has the blue ring. Click four times on the jackalberry that's straight above the rock, with a green ring. The card's line-up now has waterberry 2, jackalberry 4 and undecided 9.
4. Press **Go**. The troop finishes its journey, and then your parties set out. Each run takes about half a minute.
5. Press **Stop** in the second run. Once everyone is home, set the angle to 130°, and press **Go** again.

After the third run the card has this record, newest first, give or take a few paces.

| angle | waterberry | jackalberry | broke at |
|-|-|-|-|
| 130° | 2 | 13 | 61 paces |
| 90° | 2 | 13 | 35 paces |
| 90° | 2 | 13 | 35 paces |

It says "Of 3 runs, waterberry won 0, jackalberry won 3." All nine of the undecided joined the larger party each time, but at the wider angle they kept to the middle for 61 paces instead of 35.

## The rules

A *party* is those who support one proposal. A *direction* is any group of the open proposals that a follower is weighing which all fit within the set angle, as seen from where it stands. One proposal alone is a direction, and directions may overlap.

A rule is proved only if it's listed as proved, and then only as far as [the proofs go](#where-the-proofs-stop).

### Proposing

A proposer is its own first supporter, and one who wants a tree that's already proposed joins that party, so the two are a party even if nobody follows. A losing party goes on to its own tree, and meets the rest at home. A straggler may be far behind.

These rules are proved:
- Only hungry baboons propose, staged or not, and only trees that they have in mind. No tree is proposed twice in one debate.
- Each animal counts toward at most one proposal, in its own troop. The counts are exact, and with the undecided they add up to the troop. Proposing, backing and withdrawing change one vote and one count, and never a proposal's tree or proposer.
- A proposer who attracts nobody turns back. It leads while anyone is weighing its proposal, takes a last look of a fixed length, and withdraws unless someone has joined it. A proposal can be withdrawn just when it has no other supporter, and can't be backed afterward.
- Until the journey ends, nothing else ends a proposal or takes anyone from a party, but a felling or a call home.
- Whoever leads, marches or feeds is counted in a party, and whoever is choosing or turning back is in none. Nobody marches or feeds in a party of one.

These are only tested:
- Hungry baboons do propose, and journeys end, even if the angle and the trees change along the way.
- A lone proposer may wait at a near tree, but doesn't eat. It gives up within two seconds of losing its audience, walks back to where it last saw the troop, and follows from there.

### Following

A proposal points from the follower to the proposer's tree, so the angle widens as the troop comes nearer. Followers meander a little, and keep together.

These rules are proved, for bearings in whole degrees:
- The undecided set out weighing every proposal. Once a follower is up, it chooses at every step, by the set angle and each open proposal's bearing and true count.
- It compromises exactly when all that it's weighing fit within the angle. Its course is then within half that angle of each, rounded up, and between just two it's halfway, to the nearest degree.
- Otherwise it keeps a direction that has the most supporters, whatever anyone's rank, so it never drops a party that outnumbers all that it keeps. It takes the middle course through those, and later chooses among them, so forks branch.
- Any of the tied directions can win. That's proved for up to 360 proposals, and a troop has at most 18 members.
- Only its own choice puts it in a party, when that's the last in its direction. If it's within three paces of all of their trees, it joins the largest, though standing trees are never so close.
- It stops weighing an open proposal only by its own choice, a felling or a call home. If all that it kept have ended, it goes home, and doesn't return to those that it dropped.

These are only tested:
- Followers measure bearings rightly, agree with a slow model that tries every group, and fork where geometry says they should.
- Tied directions win about equally often, and reversing all ranks changes nobody's path.

### Planting, felling and memory

Half of each troop in sight learns of a planted tree. A troop sees 130 paces from its rock.

These rules are proved:
- A baboon has three of the trees that it knows in mind, or all of them if they're fewer. Only a felling makes it lose one for good, and a journey teaches it none but the one that it's staged to set out for.
- Nobody in any troop remembers, weighs, leads toward or is counted for a felled tree.
- A felling leaves that tree's party undecided, and changes no other vote. Those of them who haven't started home weigh all of the open proposals. If proposals are still being made, they stop leading, and wait until the others set out.
- Other followers drop just that proposal, or go home if it was their last. Everyone else carries on.

These are only tested:
- Planting, finding the tree to fell and the fruit work as they should.
- A new tree pushes a baboon's least favorite out of mind. When one of its three is felled, it recalls the standing tree that it lost most recently, as its least favorite. So if you plant some trees and fell just those, everyone has the same ones in mind again, whatever unstaged journeys came between. In a grove of four, each baboon begins with one tree lost.
- A party that's waiting after a felling stands still and proposes nothing, and goes home if nothing is open. A felling leaves no dot and no line of sight, and adds to neither total.

### The card and the picture

Watching a troop shows its live count, its lines of sight, and a dashed curve where its compromise will break. The way home leaves no track. Tracks fade in seven minutes of the world's time, and a sweep spares the last few paces behind each walker. If the browser takes its GPU away, the world waits until it's back, but its tracks are lost.

These rules are proved:
- The live count has the true numbers. It says that the troop is looking for fruit, or on its way home, only when more than half of it is. If it says how many are feeding instead, that number is right.
- When a follower notes a side for the card, that's a direction that it could keep and all the rest that it was weighing, with their true counts just then.

These are only tested:
- On any journey, the card tells what that follower kept and dropped, and counts the dropped parties one by one. It leaves out others who make the same choice on its heels. The sentence stays until another choice is made, everyone is home or the troop is called.
- A proposer who turned back before its tree was felled is still listed as "turned back".
- Two trees of one fruit on the card get different letters, which show at the trees too, but not at a stump. A tree's letter is its place among those of its fruit that the troop has ever had in sight, so the card may have B and D without A.
- The curve runs only where the trees just fill the set angle, and the middle course meets it there. That's tried with up to five trees.
- The picture has each kind of thing that it should, and faded tracks are let go. The ring round the watched rock is at least 24 pixels across at every zoom.
- The totals and the page's words are right. By the style sheet's colors, the totals, the legend and the status line have a contrast of at least 7 to 1 over anything.

### Staging a debate

Stage rings the standing trees in sight, and a tap on one adds a supporter to the *line-up*. On the card you can add one, remove one, or put the alpha in a party as one of its number. A party with no supporters goes, and leaves the alpha undecided if it had it.

Go needs a party. The troop finishes any journey, and rests until those needed are hungry, who are the same animals every time. A *run* begins when they walk off together, and the undecided follow after the usual three seconds. Runs repeat until Stop, which lets one that has begun finish. A line of the *record* has the angle or "changed", each party's final count or "turned back", and how far from the rock the first compromise broke.

These rules are proved:
- A line-up has at most four parties, each with its own standing tree and at least one supporter, and it leaves someone undecided. A supporter for a standing tree in sight is refused only by those limits, or between Go and Stop, when the line-up is locked. A refusal changes nothing.
- Runs begin only between Go and Stop, and in that time the troop begins no journey of its own.
- A run walks off with exactly the line-up's trees and numbers, and the alpha where it was put, or not at all. Nobody else proposes, and only a felling or a call home changes those numbers before the undecided set out.
- Any change to the line-up stops the staging, clears the record and leaves out a run that's under way. Felling a party's tree removes it, and is such a change.
- A line is added just when a run ends without being called home, with each party's count at that moment. It gives an angle only if that was the set angle throughout.
- The record keeps the last five lines, newest first, and counts all the runs and wins. A party wins exactly when it's larger than every other. The card is given that line-up and that record.

These are only tested:
- Runs do set out, and a line-up changes nobody's path until Go. The right trees are ringed, and the status line gives the reason for a refusal.
- One who doesn't have its tree in mind first learns it, as its favorite.
- Stop, Go, the angle and putting the alpha where it already is keep the record. Even a change of angle that's undone in a pause makes a run "changed".
- Watching another troop stops the staging, and clears the line-up and the record.
- The record, and where each compromise broke, agree with a model while a random viewer changes everything.

### Calling a troop home

**Call home** cuts the watched troop's journey short, with any tool in hand, and even in a pause. Its key is `c`, and it stays in the card's top right corner as the card grows.

These rules are proved:
- A call works exactly when someone is on the journey or about to follow, and the troop hasn't been called already. Otherwise it changes nothing. It reaches only the watched troop, and nothing else on the page calls one.
- It ends every proposal, and sends home all who aren't resting. The call itself moves nobody, and changes no hunger, tree, total or memory, even of a tree that was learned for a run.
- It lasts just until everyone is resting. Till then none of the troop proposes, picks a side, takes fruit, thinks less of a tree or adds to a total, and the live count says that they're called, with no party and no side.
- It keeps the line-up and the record, and doesn't stop the staging. A called run gets no line and no win, even if everyone had eaten, so the next has the same number.

These are only tested:
- The button and the key work from the first proposal until everyone is home. In a rest or after a call, the button is disabled and the key does nothing.
- Everyone trots straight to its place at the rock, or stays there, and whoever hasn't eaten goes without. The troop then carries on as after any journey.
- The live count says only "They've been called home." The curve, the wedge and the lines of sight go. The tracks stay, and end where each animal was called, with no dot.

### Taps and keys

A tap reaches 12 paces or 24 pixels, whichever is more. With a keyboard, Tab to the savanna, and a cross appears. The arrows move the view, + and - zoom about the cross, and `n` puts it on each tree that can be staged in turn.

These rules are proved:
- A tap with Watch changes a line-up that has a party, or a record, only if it's within reach of another troop's rock or animals, and that troop is then watched.
- A tap that's taken for the rest of a double click changes nothing, and any other goes to its tool.

These are only tested:
- Watch and Fell ignore a tap as the rest of a double click if it's within half a second of real time and 24 pixels of the one before, with the same tool, and you haven't moved the view in between. The one before may itself have been ignored. Plant and Stage take every tap.
- A tap lands on the place under its pixel, and Enter or Space is a tap on the cross.
- Watch takes the nearest rock in reach, whoever is passing, or else the nearest animal in reach. With neither, it takes the nearest troop, unless the line-up has a party. Then nothing changes, and the status line says that there's no troop there.
- The cross is in the middle of a large window, beside the card in a low one, and below it in a narrow one, where the card scrolls before reaching it. Its place depends only on the window's size. It has 30 pixels clear all round, at 78 sizes from 320 by 451 and 500 by 320 up.

### The view, and phones

Any window up to 820 pixels wide or 600 high counts as a phone, unless its panels leave less than 48 pixels. On a short screen the title and the legend give way, and sideways the card goes beside the troop. On a narrow one, the heading "Line-up" gives way to Call home between Go and Stop.

These rules are only tested:
- Picking Stage brings the rock and the ringed trees out from under the panels. The view then holds still until Go, unless you turn the phone, which brings them back.
- From Go, the view keeps the rock and the line-up's trees clear until you move it. Picking Stage again, or watching the same troop, brings them back.
- A phone keeps the rock and the trees in mind clear too, from when the page opens or you use Watch until you move the view. That goes on when you turn it, when the card grows and when the troop learns of a tree.
- At twelve sizes from 320 pixels wide, with up to six parties, no panel is cut off or covers another, and the help opens at its beginning. A card with too little room scrolls. With three parties, or a line-up and five lines, the troop has at least 120 pixels each way, and at 390 by 760 the whole card shows.

## Where the proofs stop

- They cover what an animal decides and what it's busy with, one step at a time. They don't cover where its feet go or how it measures a bearing, and they don't say that anyone ever gets up or arrives.
- They take the angle, the line-up, Go and Stop as the simulation has them. That the slider, the taps, the buttons and the keys set those as you asked is only tested.
- They cover the numbers that are worked out for the card. That it shows them for the watched troop, with the right words, names and crown, is only tested.
- They don't rule out a panic. What the compiler couldn't prove safe, such as an index, is checked as the page runs.

## Known limits

- The page has been run only on a software GPU, and never on a real phone.
- Watching another troop clears a record for good, with no warning. After Show all, a tap reaches about 60 paces, so a loose one often finds some rock.
- While you draw up a line-up, the card may grow over a tree. Picking Stage again brings it back, but the page doesn't say so.
- On the smallest phones, you have to scroll the card to see the fifth line, the wins and the live count, and so the news of a call.
- A panel can cover the watched rock's ring. After Show all in a wide window, that happens to a few troops at the edge.
- In a window smaller than any phone's, such as 320 by 256, the panels overlap, and the cross may be drawn on top of one. At 834 by 1112, a line-up's card can cover the last few pixels of the totals.
- At 20° among many planted trees, a rare fork falls more than 8 paces from the dashed curve.
- Two of the first trees stand within 6 paces of a rock, though a planted one needs 12.

## The code

It's in site/src, and the first two files are the place to start.

| Files | What they hold |
|-|-|
| choice.stet, council.stet | How a follower chooses, and who is counted for which proposal |
| troop.stet, journey.stet, casting.stet | A troop acting on those rules, as one module, so that no other can break its claims |
| lineup.stet, staging.stet, record.stet | A line-up, its runs and their record |
| world.stet | The troops, the trees, the watched troop and its staging |
| session.stet, tap.stet, outcome.stet | The viewer's tool and requests, and what came of them |
| camera.stet, framing.stet | The view, and when it moves by itself |
| report.stet, tags.stet, words.stet | What the card says, the trees' letters and the page's sentences |
| dilemma.stet | The geometry of the dashed curve |
| canvas.stet | The loop that runs the session and draws each frame |
| app.stet | The page, and the claims that keep all code from going around the rules |
| draw/ | The shaders, beginning at scene.stet. Each shape is cut from a quad, so there are no images |

site/style.css has a table of which window gets which layout.

The tests share five files of helpers. trial.tests sets up one troop's debate, opening.tests names the opening scene's trees, viewer.tests works a session, browsing.tests works the page, and looking.tests reads its picture. A test in world.tests pins where everyone walks while nothing is felled, so a change that's meant to alter that needs a new number there.

The page uses Stet's look, icons, dialog, tooltips, shortcuts, extra/gestures, extra/data_table for the record, and the buttons of extra/zoomable. It takes only `@custom-variant` from Tailwind, to name the layouts. It leaves out Zoomable's frame, which enlarges markup, because this canvas has to be drawn afresh at each zoom. It also leaves out the Taps of extra/gestures, which knows nothing of keys, tools or a view that has moved.
