# The Troop Makes Up Its Mind

A savanna at dusk, with 235 troops of baboons, drawn by WebGPU. Hungry baboons propose a fruit tree by walking toward it and looking back. The others take a middle course until the proposals are too far apart, and then pick the direction with the most supporters. Their tracks build up into forks: gold where they compromised, a white dot where each one gave that up, and then the color of the fruit that it chose.

- **Plant** a tree, and half of each troop in sight learns of it. **Fell** one, and it's forgotten, and any party that was bound for it has to think again.
- A baboon has at most three trees in mind, and a new one pushes out its least favorite. When one of the three is felled, it recalls the standing tree that it lost most recently, as its least favorite. So you can try out a layout and undo it.
- **Watch** a troop to see its votes, its lines of sight, and the dashed curve where its compromise will break. A white ring marks its rock at every zoom.
- **Stage** a debate in the watched troop: draw up the parties yourself, press Go, and it runs again and again, with a line in the record for each run.
- **Call home** cuts the watched troop's journey short. It's on the card, and its key is `c`.
- **Set the angle,** from 20° to 160°, and the forks move. Tracks fade in seven minutes of the world's time, or you can sweep them away.
- Drag, scroll or pinch to go from one animal to the whole savanna. Pause, or run eight times as fast.
- With a keyboard, Tab to the savanna, move it with the arrows, and press Enter to use the tool at the cross. `n` puts the cross on each tree that can be staged in turn. `?` lists the keys.

```sh
stet run     # serves it at http://127.0.0.1:8080
stet test    # runs the tests, some of them in Chromium
stet prove   # proves the claims
```

## Taps

- **A double click** with Watch or Fell does what one click does. A tap is ignored if it's within half a second and 24 pixels of the one before, with the same tool, and you haven't moved the view in between. That's in real time, goes for Enter and Space too, and counts from a tap that was itself ignored. Plant and Stage take every tap.
- **Watch** takes the nearest rock within reach, whoever is passing, or else the nearest animal within reach. A tap's reach is 12 paces or 24 pixels, whichever is more. With neither in reach it takes the nearest troop, unless the line-up has a party. Then nothing changes, and the status line says that there's no troop there.
- **The keyboard's cross** is in the middle of a large window. In a narrow one it's below the card, which scrolls before it would reach it, and in a low one it's beside the card. Its place depends only on the window's size, so it stays on its tree as the card grows. Enter and Space act there, and + and - zoom about it. In a window that's smaller than any phone's, it may be drawn on top of a panel.

## On a phone

- The watched rock and the trees that its troop has in mind are kept clear of the panels, from when the page opens or you use Watch until you move the view yourself. That goes on when you turn the phone, when the card grows and when the troop learns of a tree. Any window up to 820 pixels wide or 600 high counts as a phone, unless its panels leave less than 48 pixels.
- With Stage in hand the view holds still until Go, though the card may grow over a tree. Turning the phone then brings back the ringed trees.
- On a short screen the title and the legend give way, and sideways the card goes beside the troop.

## Staging a debate

- **The line-up.** Stage rings the standing trees within sight of the rock, which is 130 paces. A tap on one adds a supporter, and on the card you can add one, remove one, or put the alpha in a party as one of its number. There are at most four parties, and at least one member stays undecided. A party with no supporters goes, and leaves the alpha undecided if it had it. A refusal changes nothing, and the status line says why.
- **Go** needs a party. The troop finishes any journey that has begun, and rests, proposing nothing, until all those needed are hungry. They set out together, and nobody else proposes. One who doesn't have its tree in mind first learns it, as its favorite. This repeats, with the line-up locked, until **Stop**, which lets a run that has begun finish.
- Felling a tree of the line-up removes that party and stops the staging. Watching another troop stops it, and clears the line-up.
- **The record** gets a line when everyone is home from a run that wasn't called back: the angle or "changed", each party's final count or "turned back", and how far from the rock the first compromise broke. It shows the last five, and counts all the runs and each party's wins. The single largest party wins, and nobody does if the largest are level. Any change to the line-up clears the record, and leaves out a run that's under way.
- **On every journey,** staged or not, two trees of one fruit on the card get letters, which are shown at the trees too. When a follower picks a side, the card says what it kept and dropped, with their supporters just then.

## Calling a troop home

- **A call** reaches only the watched troop, on any journey, from the first proposal until everyone is home. It works with any tool in hand, and in a pause. While the troop is resting, or has been called already, the button can't be pressed and the key does nothing.
- Every proposal ends, and every member trots straight to its place at the rock, or stays there. Whoever hasn't eaten goes without. The call changes nobody's hunger or memory, and adds to neither total. The way home leaves no track and no dot.
- Until the last one is back, none of the troop proposes, picks a side or takes fruit, and the live count says only "They've been called home." The troop then carries on as after any journey.

## The rules

A *direction* is any group of the open proposals that a follower is weighing which all fit within the set angle, as seen from where it stands. One proposal alone is a direction, and directions may overlap. A *party* is those who support one proposal, and a troop's *council* is its count of who supports which.

**Proved of a follower's choice** (choice.stet), for any bearings in whole degrees and any numbers of supporters:
- It compromises exactly when all of the proposals that it's weighing fit within the set angle. Its course is then within half that angle of each one, rounded up to a degree.
- Otherwise it keeps one direction and drops the rest, so parties are only counted together when it could compromise between all of them.
- No direction has more supporters than the one that it keeps, so it never drops a party that outnumbers all that it keeps.
- Any of the directions that tie for the most supporters can win. That's proved for up to 360 proposals, and a troop has at most 18 members.
- Between just two proposals, the compromise is halfway, to the nearest degree. Beyond the angle, the one with more supporters wins.

**Proved of a troop's council** (council.stet):
- Each animal counts toward at most one proposal, and only in its own troop. A proposal's count is exactly the members behind it, and the counts and the undecided add up to the whole troop.
- A proposal can be withdrawn exactly when its proposer is its only supporter, and then it can't be backed.
- A proposal ends only by being withdrawn or by losing its tree. A call home, or the end of the journey, clears them all.
- Proposing, backing and withdrawing change one vote and one count. Every proposal keeps its tree and its proposer.

**Proved of the followers** (troop.stet and journey.stet):
- The undecided set out weighing every proposal. Once a follower is up, it chooses at every step, by the set angle and by each open proposal's bearing and true count.
- Only its own choice puts it in a party. It stops weighing a proposal only by its own choice, a felling or a call home.
- It keeps one of the directions with the most supporters, whatever anyone's rank, and steers by the middle course through it. Later choices are among what it kept, so forks branch.
- When it notes a side for the card, it notes a direction that it could keep and all the rest that it was weighing, with their true counts at that moment. That the card tells it the same way is only tested.
- It joins a party only when that's the last one in its direction, or when it's within three paces of all their trees, where it joins the largest. If every proposal that it was weighing has ended, it goes home.
- Whoever leads, marches or feeds is counted in a party, and whoever is still choosing or turning back is counted in none. The live count has those numbers.
- The live count says that the troop is looking for fruit, or on its way home, only when more than half of it is. If it says how many are feeding instead, that number is right.

**Proved of the proposers:**
- Staged or not, only hungry baboons propose, and only trees that they remember, and the page has no other way to make a proposal. Nobody remembers a felled tree, and no tree is proposed twice in one debate.
- A proposer who attracts nobody turns back. It leads for as long as anyone is weighing its proposal, then takes a last look of a fixed length, and turns back unless someone has joined it by then. On a journey, nobody leaves a party in any other way, unless its tree is felled or the troop is called home.
- Nobody marches or feeds in a party of one. A straggler may still be far behind its party.

**Proved of felling** (troop.stet and world.stet):
- Nobody in any troop weighs, leads toward or is counted for a felled tree.
- Felling leaves that tree's whole party undecided, and changes no other vote.
- Those of the party who haven't started home then weigh all of the proposals still open. If proposals are still being made, they stop leading, and like any of the undecided they weigh them once the others set out.
- Other followers drop that proposal and keep the rest, or go home if it was their last. It changes nobody else's activity, so those who have started home carry on.

**Proved of memory** (baboon.stet and troop.stet):
- Only felling a tree makes a baboon lose it for good, and a journey teaches it none but the one that it's staged to set out for. Of the trees that it knows, it has three in mind, or all of them if they're fewer.

**Proved of staging** (lineup.stet, casting.stet, staging.stet, record.stet and world.stet):
- A line-up has at most four parties, each with a standing tree of its own and at least one supporter, and it leaves someone undecided. A supporter for a standing tree in sight is refused only by those limits, or between Go and Stop. A refusal changes nothing.
- A staged run walks off with exactly the line-up's trees and numbers, and the alpha where it was put, or not at all. Nobody else proposes, and only a felling or a call home changes those numbers before the undecided set out.
- A run begins only between Go and Stop, and in that time the troop begins no journey of its own.
- Any change to the line-up, a felling's included, stops the staging, clears the record and leaves out a run that's under way. That Stop, Go and the angle keep the record is only tested.
- A line is added just when a run of the present line-up ends without being called home, with each party's count at that moment. It gives an angle only if that was the set angle throughout.
- The record keeps the last five lines, newest first, and a party wins a run exactly when it's larger than every other. The card is given that line-up and that record.

**Proved of calling** (troop.stet, world.stet, session.stet and watching.stet):
- A call works exactly when someone is still on the journey, or about to follow, and the troop hasn't been called already. Otherwise it changes nothing.
- It ends every proposal, and sends home all who aren't resting. The call itself moves nobody, and changes no hunger, memory, tree or total.
- It lasts just until everyone is resting again. Till then none of the troop proposes, picks a side, takes fruit, thinks less of a tree or adds to a total, and the live count says that they're called, with no party and no side. That they rest only once they're at the rock, and are no less hungry by then, is only tested.
- It reaches the watched troop, and leaves every other exactly as it was. Nothing else on the page calls a troop.
- It keeps the line-up and the record, and doesn't stop the staging. A run that's called home gets no line.

**Proved of taps** (session.stet):
- A tap with Watch changes a line-up that has a party, or a record, only if it's within reach of another troop's rock or one of its animals, and that troop is then watched. Which place is under a pixel, and that Watch takes the nearest rock or animal, are only tested.
- A tap that's taken for the rest of a double click changes nothing, and any other goes to its tool. Which taps are taken for that is only tested.

**Where the proofs stop:**
- They cover what an animal decides and what it's busy with, one step at a time. They don't cover where its feet go or how it measures a bearing, and they don't say that anyone ever gets up or arrives.
- They take the angle, the line-up, Go and Stop as the simulation has them. That the slider, the taps, the buttons and the keys set those as you asked is only tested.
- They cover the numbers that are worked out for the card. That it shows them for the watched troop, in the right words and with the right tree names and crown, is only tested.
- They don't rule out a panic. What the compiler couldn't prove safe, such as an index into a list, is checked as the page runs.

**Only tested:**
- Measuring bearings, throwing the die fairly, and walking. Tests compare a follower's decisions with a slow model that tries every group, and check that forks fall where geometry says they should, whichever way the trees lie.
- A lone proposer gives up within two seconds of losing its audience, walks back to where it last saw the troop, and takes no fruit from its own tree.
- Rank doesn't break ties or change the walking either: reversing all ranks changes nobody's path.
- Hungry baboons do propose, and journeys end, on generated layouts of trees, at any angle, and with the angle changed and trees planted or felled along the way.
- The dashed curve. On generated layouts of up to five trees, it runs only where they just fill the set angle, and the middle course meets it there.
- A party whose tree is felled stands still and proposes nothing for the rest of a muster, and goes home if nothing is open. The felling leaves no dot and no line of sight, and adds to neither total.
- Which three trees are in mind, and in what order, against a slow model. Planting some trees and then felling just those leaves every baboon remembering the same ones, with any unstaged journeys in between.
- That staged runs do set out, again and again, and that a line-up changes nobody's path until Go. Which trees are in sight, that a learned tree becomes the favorite, where the first compromise broke, and what watching another troop does. A model keeps its own record while a random viewer changes the line-up, the angle, the trees and the troop.
- That a called troop gets home in the time that a trot takes, on generated layouts and from any moment of a journey. That it goes straight, leaves no track and then proposes again. The button, its key, and that the dashed curve, the wedge and the lines of sight go.
- Which side the card tells of, and that two trees on the card never have the same name.
- Planting, finding the tree to fell, fruit, the totals, the camera and the page's words. Each tool does the same by Enter as by a click on the cross.
- Which taps count, against a model, with a random viewer who taps near the limits of time and distance. Which troop Watch takes, against a plain search, at three zooms.
- The cross. At 78 sizes from 320 by 451 and 500 by 320 up, by mouse and by touch, it has 30 pixels clear on every side, and is in the same place with no line-up as with four parties and five lines.
- The picture. Tests look in it for the ground, rocks, trees, baboons, each kind of track and its glow, dots, ripples, the wedge, the breaking curve, the lines of sight, Stage's rings and the ring around the watched rock, which is at least 24 pixels across from the closest zoom to the farthest. They watch tracks fade, and check that faded ones are let go.
- The totals, the legend and the status line have a contrast of at least 7 to 1 over anything, going by the colors in the style sheet.
- The phone layout, in Chromium with a touch screen, at twelve sizes from 320 pixels wide. With three parties on the card or six, no panel is cut off or covers another, and the help opens at its beginning. A card with too little room scrolls, and Call home is at its top. With three parties, or a line-up and five lines, the panels leave at least 120 pixels each way for the troop, and at 390 by 760 the whole card shows.
- That a phone keeps the troop in view. In Chromium, that's at the opening and after Watch at four sizes, and on turning one phone. Without a browser, it's for all 235 troops, and with a random viewer who turns the phone, plants, fells, stages and drags.

A test pins where everyone walks while nothing is felled, so a change that's meant to alter that needs a new number in world.tests.

The page has been run only on a software GPU, and never on a real phone.

## Where the brief was silent
- A proposal points from where the follower stands to the proposer's tree, so the angle widens as the troop comes nearer. A proposer counts as its own first supporter, and one who wants a tree that's already proposed joins that party.
- Tied directions are about equally likely to win.
- A follower who comes within three paces of all the trees of its direction joins the largest of those parties. That only keeps the rule whole, since a troop's standing trees are never so close.
- A follower who loses all of the proposals that it had kept goes home, and doesn't return to those that it dropped. A proposer who had turned back before its tree was felled is still listed as "turned back".
- In a grove of four, each baboon begins with one tree lost for lack of room, which it can recall like any other.
- A lone proposer may reach a near tree and wait there, without eating, for as long as anyone is weighing its proposal. Two who set off for the same tree are a party, even if nobody follows.
- A losing party of two or more goes on to its own tree, and meets the rest at home. A lone proposer goes back to where it last saw the troop, and follows from there.
- The ring is drawn on the ground, so the card or the controls can cover it. After Show all in a wide window, that happens to a few troops at the edge.
- Followers meander a little and keep together. The way home leaves no track. A sweep spares the last few paces behind each walker.
- If the browser takes its GPU away, the world waits until it's back and then carries on, but its tracks are lost.

## Where the staging ticket was silent
- A staged run begins when its parties walk off. They look back for the usual three seconds before the undecided follow.
- The same animals take the same parts in every run, so only they learn a new tree, and the troop waits for just them to be hungry.
- Any change of the angle in a run makes it "changed", even one that's undone in a pause. Putting the alpha where it already is doesn't change the line-up.
- Followers reach a fork in a rush, so the card gives the first one's numbers, and not those of the others who make the same choice on its heels. The sentence stays until another choice is made, everyone is home or the troop is called. Dropped parties are counted one by one.
- A tree's letter is its place among those of its fruit that the troop has ever had in sight. It keeps that letter, so the card may have B and D without A. A stump shows no letter.
- Picking Stage brings the rock and the ringed trees out from under the panels. From Go, the view keeps the rock and the line-up's trees clear of them until you move it yourself, and picking Stage again brings them back.
- On the smallest phones, the card has to be scrolled to see the live count below five lines.

## Where the ticket for calling was silent
- A staged run that's called home gets no line and no win, since the record holds only finished runs. That's so even if everyone had eaten. The call keeps the line-up and the earlier lines, and doesn't stop the staging, so the next run has the same number.
- Those who learned a tree in order to set out on a staged run still know it after a call.
- Call home is in the card's top right corner, where it doesn't move as the card grows. On a narrow phone, the heading "Line-up" gives way to it between Go and Stop.
- The tracks that led out stay on the ground, and end where each animal was when it was called.

## The code
It's in site/src. Start with choice.stet and council.stet. troop.stet acts those rules out, with journey.stet and casting.stet as parts of it, so that no other module can change a troop and break its claims. The claims at the top of app.stet keep all code from going around those rules. staging.stet runs a line-up in one troop and keeps its record. world.stet holds the troops, the trees and the staging. session.stet adds the viewer, with their taps and their view, and canvas.stet runs it on the page. The shaders are in draw/, beginning at scene.stet. There are no images, since each shape is cut from a quad.

The page uses Stet's look, icons, dialog, tooltips, shortcuts, extra/gestures, extra/data_table for the record, and the buttons of extra/zoomable. It leaves out Zoomable's frame, which enlarges markup, because this canvas has to be drawn afresh at each zoom. It also leaves out the Taps of extra/gestures, which knows nothing of keys, tools or a view that has moved.
