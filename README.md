# A Seedling in Orbit

A puzzle game in a web page. You raise a plant on a space station, and steer it with a lamp and a spinning tray until its stem loops round the tools that have floated off. There are nine missions, and an open tray that's different each time.

    stet run --watch    # serves it at http://127.0.0.1:8080
    stet prove          # proves the claims
    stet test           # runs the tests, which need Node 22.15 and Chromium

It's written in Stet, whose pages are experimental. It has only been tried in Chromium.

## How to play

1. Drag the lamp round the rim, and set its brightness and the tray's spin. The green stem turns toward the lamp, and toward the hub when the tray spins. The dotted line is tomorrow's stem.
2. Add days to the plan, up to six, and set each one. The tray shows the stem that they'd grow, and a line says what it would retrieve.
3. Grow a day, or the whole plan. The oldest green stem turns brown, and keeps its shape.
4. Close a loop or a hook round each handle before the water runs out. Par earns three stars, and half as long again earns two.
5. Save one seed from the plant's pod, to breed a shoot that turns more tightly.

Prune cuts off a mistake, but doesn't give its days back. Show me plays the ground crew's answer. Help lists the keys. The browser keeps your plant, plan, seeds and stars.

## Planning

- A plan has one to six days, each within the gear's limits, and never outlasts the water. The sliders, their keys and the lamp change the picked day alone. The lamp, the shade and "The tip feels" are that day's, at its start.
- Grow a day grows the plan's first day, and takes it off. The last day's settings stay for the next.
- Grow the plan grows each day in turn, until they run out or the plant finishes, and the plan can't be edited meanwhile. Stop, Escape, a reload, asking to sow and another tab's change each leave the rest planned.
- A cut and Show me keep the plan. Sowing starts a new one of one day, except that picking from the seed tin on day 0 keeps it.
- The plan is saved with its plant, and tabs share it. Editing or growing one that's out of date is dropped, with a notice. A damaged plan is lost whole and alone, and a lost plant takes its plan with it.

## Cargo day's bags

- The bags are at the upper left, at the lower left and on the right. The first used to be at the top, where its shade won the mission with no steering. It's now 180 mm left of the hub and 125 mm above it.
- The shade that a stem feels is the shade that's drawn on its tray, and Show me retrieves the key within par.
- A saved plant is grown again from its diary, so moving a bag could bend its hardened stem or take back its key. A plant from before the move that would be changed by it keeps the bag at the top, until the next sowing. Every other plant has the new place, and so do Show me and the map in Missions. Stars that were earned stay.

## The rules, and how they're kept

**Each young segment bends according to the light, pull and curvature at its own position.**
- Proved: a day is ten steps at its own settings, or fewer just if the plant finishes. In every step, a young segment's new curl is its own response, which is worked out from that one segment, the seed and the day's conditions. The stem is always in one piece, and each segment lies along its heading.
- Only tested: the response's formula, the light and the pull that go into it, where the rim is, and the trigonometry that gives a segment its length and direction. The formula is compared with a separate model of the sine law, at any heading and up to the tightest curl.

**Hardened segments never bend again, and their number never falls unless the player prunes.**
- Proved of a plant: everything that can be done to it, other than a cut, leaves each hardened segment exactly where it was and still hard. A cut keeps just the segments that it was asked to, as they were, and one that's refused changes nothing. At most 14 segments are ever young, and none hardens early.
- Proved of the saved diary: a replay makes each of its moves once, in order, and gives the same plant as was grown move by move. Until a new plant is sown, no move is changed or taken back. A cut or a sowing is accepted just if it was made to the plant in the logbook, and a day if it's also the first of that plant's plan, so a tab that's behind can't put its own plant back. A move, an edit to the plan, a pick or a sowing that's refused always calls for the notice.
- Proved of a diary from before Cargo day's bag was moved: it's carried over with the stem, the catches and the days that the first edition's tray gives it, and has the bag's new place whenever that gives the same.
- Proved of the whole page: only the Cut button saves a cut, and a plant that has begun to grow and hasn't finished, or whose last day is still playing, is only pulled up after a yes in a dialog. Nothing writes to storage but the mute switch and the four changes in saved.stet, which also set damaged text aside.
- The page's plant is derived from the saved diary, through a cache that's proved not to change the answer, so a handler can't set it. That the two agree on the page is a `tested claim`, which tests and development builds check after each event.
- Only tested: telling that a save is from before the move, that the first edition's tray is the one that it grew on, that the sliders and the shears give the move that's saved, what the dialog says, telling whether a day is still playing, and that saved.stet hands each change to the logbook and the browser keeps it. Starting over sows a new plant, and there's no undo.

**A tool is retrieved only when the stem actually encloses its handle.** That takes a stretch of stem, from one joint to another, that goes round the handle without cutting into it, and whose ends are closer together than the handle is wide.
- Proved: after each step of a day, a tool that was adrift is retrieved if there's such a stretch, and not otherwise. Nothing else retrieves one, and one that's retrieved stays so.
- Proved of that meaning of "encloses": the handle can't be slid out along any path, in moves of 0.01 mm, without running into the stretch. There's stem above, below, left and right of its center. A mouth counts as narrow just if it's under the handle's diameter, and the stem between two joints counts as clear just if no point of it is inside the handle.
- Only tested: where the tools drift to, how large their handles are, and the converse, that a handle which can't be slid out counts as enclosed. A model tries that to within 2 mm, on spirals, on grown stems with every size of handle, and at each of the ground crew's catches.

**A plan that's grown unchanged gives exactly the stem and the catches that its preview showed.**
- Proved: once any number of a plan's days are in the diary, with no other move, the plant is just the one that the preview worked out for that day.
- Only tested: how that's drawn, the line that gives the result, and which days are marked "not needed".

**Planning alone never changes the plant, its water, the stars or the seeds.**
- Proved: an edit changes nothing in the logbook but the plan, and is accepted just if its tab had seen the latest plant and plan. Setting, adding or removing a day leaves the other days' settings as they were, and in order. A plan has one to six days, and a growing plant's is within the gear's limits and the water that's left.
- Only tested: that each control makes the right edit to the right day, and which day is picked.

**However a growing plan is stopped, no planned day is skipped or grown twice.**
- Proved: the logbook only accepts the first day of its latest plan, and takes that off in the same change, so there's no moment between the two. The rest stay, unless the plant has finished. A cut keeps the planned days. Sowing drops them, unless it's from the tin on day 0.
- Only tested: that Grow the plan goes on to its end, that each way of stopping it does so, and that it can't be edited meanwhile.

**Sowing only throws away a pod with no seed picked after the player says yes.**
- Proved of the whole page: such a plant is only replaced after a yes to "Leave these seeds?", or to "Pull up this plant?" while its last day is playing.
- Only tested: the dialog's buttons, that going back changes nothing, and that it isn't asked needlessly.

**Damage to one part of a save never costs another part that can be read, and never gives a star, a seed or a stem that wasn't in the save, other than a new sprout.**
- Proved, given the parts that could be read: the logbook has that plant or else a new game's sprout, just those seeds, and one of those bests for each mission that has any. It has the plan just if that and its plant could be read, and it fits the gear and the water. Each part that couldn't be read is counted as lost, though a plan that goes with its plant isn't named.
- Only tested: splitting the text into parts and telling which are damaged, by spoiling each value and name of a save in turn, and cutting it off at each byte. The notice, and setting the text aside, are only tested too.

**The four seeds in a pod are all different.** That's proved for every parent, and so is each seed's leaning. That only repeats differ from the first release's pods is tested.

It's also proved that a finished plant with a tool has four seeds, each within two levels of its own, and that those and no others can be saved. Sowing puts the saved seed in the tin, nothing takes one out, and the tin's list has them all. A finish is recorded for its own mission unless there's been one as quick, and a slower one changes nothing. Counting its days and stars, and which seed is sown next, are only tested.

Tests compare the shade that's drawn with the shade that's felt, across Cargo day's tray with the bag in either place. They show that each of the nine missions can be done within par. Nothing shows that for every open tray.

The drawing, its description for a screen reader, the layout in windows down to 320 by 256, the controls, the notices, the demonstration's playback and the missions' layouts are only tested. So is Mute, by a test that hears each tone that's sent to the speaker. Nothing tests how the browser makes a tone sound, or tries a real screen reader.

No test times a drag. `stet profile site/src/planner.tests --only "dragged round"` does, with six days planned on the longest stem, where a preview takes about 3 ms.

**Where the proofs stop.** They're about calls that return: an index, a range or a `require` that the compiler couldn't prove is checked at run time. Those about the page assume Stet's experimental model of pages. None covers the browser's storage, which has no lock, so of two moves that two tabs save within a few milliseconds, one may be lost. A save has no checksum, so damage that leaves a likely save, such as one digit changed to another or a list that's cleanly removed, isn't noticed. A save that's cleared looks like a first visit. One whose "edition" is cleanly removed looks like a save from before Cargo day's bag was moved. A build from before then removes it when it saves, so a tab that's still running one can regrow a newer Cargo day plant with the bag at the top.

## Where the brief was silent

- Tools float just above the stem, so it never pushes them, and one can drift into a loop that has already hardened. The cabin's fans move them, and the spin doesn't.
- The stem is a line with no thickness, though it's drawn up to 6.4 mm wide. So a retrieved handle may overlap its edge, and a hook's mouth looks narrower than it counts.
- The rim is not a wall. A shoot gets no longer while its tip is at the rim or beyond, and nothing hardens meanwhile, but the young stem can swing some 65 mm past it, across the lamp's rail.
- Stowage bags stop light, but not the stem.
- A plant sets seed when its mission ends, if it retrieved at least one tool. Its pod has four different seeds.
- If a plant has a pod and no seed is picked, every way of sowing first asks "Leave these seeds?". While its last day is still playing, the only question is whether to pull it up.
- A damaged save keeps what it can. The plant, each mission's best and each seed in the tin stand or fall separately. The plant and the seed picked from it are kept whole, or else give way to a new game's sprout. If the text can't be read at all, everything starts new. A notice says what was lost, and the next save sets the damaged text aside, under `seedling-in-orbit.unread`, or `.unread.2` and so on if that's taken.
- A grown plant that lacks a setting, its mission, its luck or its seed counts as damaged, and so do a plant whose edition can't be read and a best of less than one day. Of two bests for one mission, the slower is kept.
- Tabs that are open together share one plant. If it has changed in another tab since the player saw it, their day, cut, pick or sowing is dropped, a notice says so, and they're shown the plant as it is now. A tab that couldn't save says so, and goes on with its own plant.
- The notices of a loss and of a dropped move each stay until they're dismissed, or the player's next day, cut, pick or sowing is accepted. Editing the plan leaves them up, so that one isn't gone before the drag that caused it ends. Neither blocks play.
- Each tab has its own picked day, and a reload picks the first. A day can be picked while the plan grows, and the plan can be edited while a single day plays. The tray has the playing day's lamp meanwhile, and no preview.
- A plan of one day is saved and shared too, so a reload keeps a lamp that's been moved. It's drawn as it always was, with no number.
- Another tab's edit stops a growing plan, but not a demonstration or the shears. A cut or a sowing isn't dropped just because the plan is out of date.
- A saved plan that's beyond the gear or the water counts as damaged. Days that are left when the plant finishes are dropped.
- Days that add no stem, at the rim, share a number on the tray with the day before, as in "8–11".

## The code

- site/src/rules/ has the rules and their claims, with no vars or views. Start with segment.stet, stem.stet and snare.stet. The lemmas about "encloses" and its search that don't fit there are in its proofs/ folder.
- site/src/paint/ draws a frame on the canvas.
- site/src/game.stet has the state. The files beside it are the views, the day's animation, the demonstration, the sound, the saving and the notices.

The page uses Stet's look, icons, dialogs, tabs, toasts and shortcuts. It leaves out extra/undo, which would unharden the stem, and extra/zoomable and extra/gestures, since the whole tray is always in view and a drag moves the lamp. It has no tooltips, since the astronaut's advice says those things in one place.
