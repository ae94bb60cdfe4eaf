# A Seedling in Orbit

A puzzle game in a web page. You raise a plant on a space station, and steer it with a lamp and a spinning tray until its stem loops round the tools that have floated off. There are nine missions, and an open tray that's different each time.

    stet run --watch    # serves it at http://127.0.0.1:8080
    stet prove          # proves the claims
    stet test           # runs the tests, which need Node 22.15 and Chromium

It's written in Stet, whose pages are experimental. It has only been tried in Chromium.

## How to play

1. Drag the lamp round the rim, and set its brightness and the tray's spin. The green stem turns toward the lamp, and toward the hub when the tray spins. The dotted line is tomorrow's stem.
2. Add days to the plan, up to six, and set each one. The tray shows the stem that they'd grow, and a line says what it would retrieve.
3. Grow a day, or the whole plan. The oldest green stem turns brown, and keeps its shape.
4. Close a loop or a hook round each handle before the water runs out. Par earns three stars, and half as long again earns two.
5. Save one seed from the plant's pod, to breed a shoot that turns more tightly.

Prune cuts off a mistake, but doesn't give its days back. Show me plays the ground crew's answer. Help lists the keys. The browser keeps your plant, plan, seeds and stars.

## Planning

- A plan has one to six days, each within the gear's limits, and never outlasts the water. The sliders, their keys and the lamp change the picked day alone. The lamp, the shade and "The tip feels" are that day's, at its start.
- Grow a day grows the plan's first day, and takes it off. The last day's settings stay for the next.
- Until a day has played, the tray's lamp, shade and spin, and "The tip feels", are that day's, whatever is edited meanwhile. The sliders and the row of days show an edit at once, and the tray does when the day ends.
- Grow the plan grows each day in turn, until they run out or the plant finishes, and the plan can't be edited meanwhile. Stop, Escape, a reload, asking to sow and another tab's change each leave the rest planned.
- A cut and Show me keep the plan. Sowing starts a new one of one day, except that picking from the seed tin on day 0 keeps it.
- The plan is saved with its plant, and tabs share it. Editing or growing one that's out of date is dropped, with a notice. A damaged plan is lost whole and alone, and a lost plant takes its plan with it.

## Stray presses

Closing something or scrolling never changes the plan.

- A double click or double tap on anything that closes a dialog, a notice or the shears does what a single one does, and no more. The same goes for any other press that puts something else under the pointer, such as "Back to my plant".
- The second press is dropped if it starts within half a second of the first one's end, and within 10 pixels of it, or 48 for a finger. Any other press works as usual, and so do two quick ones on the same control or on the tray.
- A swipe that starts on a slider, the shears' included, and scrolls the page changes no setting. So a finger only sets a slider once it lifts, or has moved sideways.

## Cargo day's bags

- The bags are at the upper left, at the lower left and on the right. The first used to be at the top, where its shade won the mission with no steering. It's now 180 mm left of the hub and 125 mm above it.
- The shade that a stem feels is the shade that's drawn on its tray, and Show me retrieves the key within par.
- A saved plant is grown again from its diary, so moving a bag could bend its hardened stem or take back its key. A plant from before the move that would be changed by it keeps the bag at the top, until the next sowing. Every other plant has the new place, and so do Show me and the map in Missions. Stars that were earned stay.

## The rules, and how they're kept

The stem is a chain of 6 mm segments, and a day is grown in ten steps. The save doesn't hold the stem. It holds a diary of the player's days and cuts, from which the plant is grown again.

Most of the proofs are about the rules, and not about the page. **Except where it says "proved of the page", it's only tested that the page uses the rules correctly:** that each control asks for the right thing and nothing more, that a tab passes on what its player last saw, that the browser keeps each change, and that the screen shows the result.

**Each young segment bends according to the light, pull and curvature at its own position.**
- Proved: in every step, a young segment's bend is worked out from that segment, the seed, the bags and the day's settings, and from no other part of the stem. The stem stays in one piece. A day has all ten steps, unless the plant finishes sooner.
- Only tested: the formula for the bend, which is compared with a separate model. So are the light and the pull at each place, where the rim is, and each segment's length and direction.

**Hardened segments never bend again, and their number never falls unless the player prunes.**
- Proved: a hardened segment stays hard, and exactly where it is, unless it's cut off. A cut leaves the stem below it as it was. At most 14 segments are young, and none hardens early.
- Proved: a diary gives the same plant as was grown move by move. No move is changed or taken back until a new plant is sown. A move that was made to an out-of-date plant is refused, and anything that's refused calls for a notice.
- Proved: a diary from before Cargo day's bag was moved keeps the stem, the catches and the days that the old tray gives it. It gets the bag's new place whenever that changes none of those.
- Proved of the page: only the Cut button cuts. A plant that has begun to grow is only pulled up after the player says yes, until it has finished and its last day has played. There's no undo.
- Only tested: telling that a save is from before the move, that the old tray is just as it was, and telling whether a day is still playing.

**A tool is retrieved only when the stem actually encloses its handle.** That takes a stretch of stem, from one joint to another, that goes round the handle without cutting into it, and whose ends are closer together than the handle is wide.
- Proved: after each step, a tool that was adrift is retrieved if there's such a stretch, and not otherwise. Nothing else retrieves one, and one that's retrieved stays so.
- Proved: such a handle really is trapped. It has stem on all four sides, and can't be slid out along any path without running into the stem.
- Only tested: where the tools drift, how large their handles are, and that every trapped handle counts as enclosed. The last is checked to within 2 mm.

**A plan that's grown unchanged gives exactly the stem and the catches that its preview showed.**
- Proved: growing any number of a plan's days gives just the plant that the preview worked out for that day.
- Only tested: that the preview on the screen is of the player's own plant and plan, the line that gives its result, and which days are marked "not needed".

**Planning alone never changes the plant, its water, the stars or the seeds.**
- Proved: saving an edit changes nothing but the plan, and it's refused just if the plant or the plan has changed since it was seen. Setting, adding or removing a day leaves the other days as they were. A plan has one to six days, and a growing plant's is within the gear's limits and the water that's left.
- Only tested: that the planning controls do nothing but edit the plan, and which day is picked.

**However a growing plan is stopped, no planned day is skipped or grown twice.**
- Proved: only the plan's first day can be grown, and it leaves the plan in the same change. The rest stay, unless the plant has finished. A cut keeps the planned days, and sowing drops them unless it's from the tin on day 0.
- Only tested: that Grow the plan goes on to its end, that each way of stopping it does so, and that it can't be edited meanwhile.

**Sowing only throws away a pod with no seed picked after the player says yes.**
- Proved of the page: it takes a yes to "Leave these seeds?", or to "Pull up this plant?" while the last day is playing.
- Only tested: that going back changes nothing, and that it isn't asked needlessly.

**Damage to one part of a save never costs another part that can be read, and never gives a star, a seed or a stem that wasn't in the save, other than a new sprout.**
- Proved: the game is put together from just the parts that could be read, and the others are counted as lost. A plan is only kept with its plant, and if it fits the gear and the water.
- Proved: no text is read as a plant that has an impossible cut. In Cargo day that means one that's impossible with the bag in either place. The check of cuts never refuses a plant whose cuts were all possible on its own tray.
- Only tested: that the shears only make possible cuts, which cuts from Cargo day's other tray are sound, telling which other parts are damaged, the notice, and setting the damaged text aside or saying that there was no room to. Some damage isn't noticed, as the limits below say.

**The four seeds in a pod are all different.**
- Proved: a finished plant that has a tool has four different seeds, each with its leaning and within two levels of its parent. Only those can be picked. Sowing puts the picked one in the tin, and none is ever taken out.
- Only tested: which seed is sown next, and that only the repeats differ from the first release's pods.

**Each mission keeps its quickest finish.**
- Proved: a finish is recorded for its own mission unless there's been one as quick, and a slower one changes nothing.
- Only tested: counting its days and stars, and that sowing earns none.

**These are only tested, too:**
- A second press does nothing after each kind of closing, by mouse and by finger. A swipe from each slider changes neither the screen nor the save.
- The shade that's drawn is the shade that's felt, across Cargo day's tray with the bag in either place.
- The tray has a playing day's own settings. Every page test checks that after each event.
- Each of the nine missions can be done within par. Nothing shows that for every open tray.
- The missions' layouts, Show me, Mute, the description for a screen reader, and the layout in windows down to 320 by 256.

Nothing tests how a tone sounds, tries a real screen reader or times a drag. `stet profile site/src/planner.tests --only "dragged round"` times one, with six days planned on the longest stem, where a preview takes about 3 ms.

**Limits that these rules share.**
- The proofs say what happens if the code runs to its end, and don't rule out its stopping with an error. Those of the page rely on Stet's experimental model of pages.
- If two tabs save within a few milliseconds, one move may be lost.
- The tip has been seen 82 mm past the rim, and off the picture.
- A browser that's killed can lose about the last minute's saves.
- If the tin's copy of the growing plant's seed is damaged, the tin offers that seed only until another is sown.
- In Cargo day, damage can go unnoticed if it leaves a cut that was possible on the other tray.
- A growing plan's second day takes down the "no room" notice.
- A swipe that starts just after a closing tap, and near it, doesn't scroll.
- Damage that leaves a likely save isn't noticed, such as one digit changed to another, a cut changed to another that's possible, or a list that's cleanly removed. It can change the stem, the stars or the seeds. A save that's cleared looks like a first visit, even to a tab that's open.
- A save marks which Cargo day tray it's on, as its "edition". A release from before the bag's move drops that mark, so going back to one can regrow a newer Cargo day plant with the bag at the top, and take back its key. When it was tried by hand, an old tab that was merely left open couldn't save, and said so.

## Where the brief was silent

- Tools float just above the stem, so it never pushes them, and one can drift into a loop that has already hardened. The cabin's fans move them, and the spin doesn't.
- The stem is a line with no thickness, though it's drawn up to 6.4 mm wide. So a retrieved handle may overlap its edge, and a hook's mouth looks narrower than it counts.
- The rim is not a wall. A shoot gets no longer while its tip is at the rim or beyond, and nothing hardens meanwhile, but the young stem can swing past it, across the lamp's rail.
- Stowage bags stop light, but not the stem.
- A plant sets seed when its mission ends, if it retrieved at least one tool. Its pod has four different seeds.
- If a plant has a pod and no seed is picked, every way of sowing first asks "Leave these seeds?". While its last day is still playing, the only question is whether to pull it up.
- A damaged save keeps what it can. The plant, each mission's best and each seed in the tin stand or fall separately. The plant and the seed picked from it are kept whole, or else give way to a new game's sprout. If the text can't be read at all, everything starts new. A notice says what was lost, and the next save sets the damaged text aside, under `seedling-in-orbit.unread`, or `.unread.2` and so on if that's taken.
- Damaged text is never overwritten unless it has been set aside or the player is told. If the storage has no room for a copy, the game still saves if it can, and the text is then gone for good. A further notice says "There was no room to keep a copy of the damaged save." If the save fails too, the text stays where it is.
- A cut that the player couldn't have made at that point is damage to the plant: one that keeps no stem, cuts nothing off, or comes after the plant has finished. Every save that the game wrote, in any release, still opens with no notice. So in Cargo day, a cut is also sound if it was possible with the bag in its other place, and the plant could have changed trays since.
- A grown plant that lacks a setting, its mission, its luck or its seed counts as damaged, and so do a plant whose edition can't be read and a best of less than one day. Of two bests for one mission, the slower is kept.
- Tabs that are open together share one plant. If it has changed in another tab since the player saw it, their day, cut, pick or sowing is dropped, a notice says so, and they're shown the plant as it is now. A tab that couldn't save says so, and goes on with its own plant.
- The notices of a loss, of a copy that wasn't kept and of a dropped move each stay until they're dismissed, or the player's next day, cut, pick or sowing is accepted. Each day of a growing plan counts. Editing the plan leaves them up, so that one isn't gone before the drag that caused it ends. None blocks play.
- Each tab has its own picked day, and a reload picks the first. A day can be picked while the plan grows, and the plan can be edited while a single day plays. There's no preview meanwhile.
- A plan of one day is saved and shared too, so a reload keeps a lamp that's been moved. It's drawn as it always was, with no number.
- Another tab's edit stops a growing plan, but not a demonstration or the shears. A cut or a sowing isn't dropped just because the plan is out of date.
- A saved plan that's beyond the gear or the water counts as damaged. Days that are left when the plant finishes are dropped.
- Days that add no stem, at the rim, share a number on the tray with the day before, as in "8–11".

## The code

- site/src/rules/ has the rules and their claims, with no vars or views. Start with segment.stet, stem.stet and snare.stet. The lemmas about "encloses" and its search that don't fit there are in its proofs/ folder.
- site/src/paint/ draws a frame on the canvas.
- site/src/game.stet has the state. The files beside it are the views, the day's animation, the demonstration, the sound, the saving, the notices and the guard against stray presses.
- The page's plant is worked out from the saved diary, through a cache that's proved not to change the answer. It's also proved that only saved.stet and the mute switch write to the browser's storage.

The page uses Stet's look, icons, dialogs, tabs, toasts and shortcuts. It leaves out extra/undo, which would unharden the stem, and extra/zoomable and extra/gestures, since the whole tray is always in view and a drag moves the lamp. It has no tooltips, since the astronaut's advice says those things in one place.
