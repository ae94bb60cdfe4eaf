# A Seedling in Orbit

This is a puzzle game in a web page. You raise a plant on a space station, and steer it with a lamp and a spinning tray until its stem loops round the tools that have floated off. There are nine missions, and an open tray that's different each time.

    stet run --watch    # serves it at http://127.0.0.1:8080
    stet prove          # proves the claims
    stet test           # runs the tests, which need Node 22.15 and Chromium

## How to play

1. Drag the lamp round the rim, and set its brightness and the tray's spin. The green stem turns toward the lamp, and toward the hub when the tray spins. The dotted line is tomorrow's stem.
2. Add days to the plan, and set each one. The tray shows the stem that they'd grow, and a line says what it would retrieve.
3. Grow a day, or the whole plan. The oldest green stem turns brown, and keeps its shape.
4. Close a loop or a hook round each handle before the water runs out.
5. Save one seed from the plant's pod, to breed a shoot that turns more tightly.

Prune cuts off a mistake, but doesn't give its days back. Show me plays the ground crew's answer, and Help lists the keys.

To try it, open a new game, which starts in First light. Grow eight days, with the lamp at 0°, 0°, 0°, 60°, 120°, 180°, 240° and 300°. The stem loops round the mug, and the page says "All retrieved in 8 days".

## The rules

Each subject's rules are listed as proved or as only tested. Most proofs are about the rules' own code. Unless a rule is marked "of the page", it's only tested that the controls ask for the right thing and nothing more, that the browser keeps it, and that the screen shows it.

### The stem

The stem is a chain of 6 mm segments, and it grows in steps.

These are proved:
- A day has ten steps, unless the plant finishes sooner.
- In each step, a young segment's bend is worked out from that segment, the seed, the bags and the day's settings, and from no other part of the stem. The stem stays in one piece.
- At most 14 segments are young, and none hardens early. A hardened one stays hard, and exactly where it is, unless it's cut off. A cut leaves the stem below it as it was.
- Of the page: only the Cut button cuts.

These are only tested:
- The bend follows the light, the pull and the curvature at the segment's own position. Its formula is compared with a separate model. The tests also cover the light and the pull at each place, and each segment's length and direction.
- The rim is not a wall. A shoot gets no longer while its tip is at the rim or beyond, and nothing hardens meanwhile, but the young stem can swing past it.
- Stowage bags stop light, but not the stem. The shade that's drawn is the shade that's felt.
- The shears only make possible cuts. A possible cut keeps some stem, cuts some off, and comes before the plant has finished.

### Tools and stars

A handle is enclosed when a stretch of stem, from one joint to another, goes round it without cutting into it, and the stretch's ends are closer together than the handle is wide. The stem counts as a line, though it's drawn up to 6.4 mm wide. So a retrieved handle may overlap its edge, and a hook's mouth looks narrower than it counts.

These are proved:
- After each step, a tool that was adrift is retrieved if its handle is enclosed, and not otherwise. Nothing else retrieves one, and one that's retrieved stays so.
- An enclosed handle really is trapped. It has stem on all four sides, and can't be slid out along any path without running into the stem.
- Each mission keeps its own quickest finish, and a slower one changes nothing.

These are only tested:
- Every trapped handle counts as enclosed, to within 2 mm.
- Tools float just above the stem, so it never pushes them, and one can drift into a hardened loop. The cabin's fans move them, and the spin doesn't. The tests cover where they drift and how large their handles are.
- A finish's days are counted correctly. One within par earns three stars, one within half as long again earns two, and any other earns one. Sowing and Show me earn none.
- Show me does each of the nine missions within par. Nothing shows that every open tray can be done within par.

### Planning

These are proved:
- A plan has one to six days. A growing plant's is within the gear's limits, and never outlasts the water.
- Setting, adding or removing a day leaves the other days as they were, and never changes the plant, its water, the stars or the seeds.
- Growing any number of a plan's days unchanged gives exactly the stem and the catches that its preview worked out.
- Only the plan's first day can be grown, and it leaves the plan in the same change, so no day is skipped or grown twice. The rest stay, unless the plant has finished. After the last day, its settings stay for the next.
- A cut keeps the planned days. Sowing drops them, unless it's from the tin on day 0.

These are only tested:
- The preview on the screen is of the player's own plant and plan, and so are its line of results and the days marked "not needed".
- The sliders, their keys and the lamp change the picked day alone. The lamp, the shade and "The tip feels" are that day's, at its start. Each tab has its own pick, and a reload picks the first day.
- The tray numbers each day's growth, unless the plan has just one day. Days that add no stem, at the rim, share a label with the day before, as in "8–11".
- While a single day plays, the plan can be edited, but there's no preview. The sliders and the row of days show an edit at once. The tray and "The tip feels" keep the playing day's settings until it ends.
- Grow the plan grows each day in turn, until they run out or the plant finishes. Meanwhile a day can be picked, but not edited. Stop, Escape, a reload, asking to sow and another tab's change each leave the rest planned.
- Show me keeps the plan, and a new plant's plan has one day.

### Seeds and sowing

These are proved:
- A plant has a pod just if it has finished and retrieved a tool. The pod has four different seeds, each with its leaning and within two levels of its parent. Only those can be picked. Sowing puts the picked one in the tin, and none is ever taken out.
- Of the page: a plant that has begun to grow is only pulled up if the player says yes, until it has finished and its last day has played.
- Of the page: a pod with no seed picked is only thrown away after a yes to "Leave these seeds?", or to "Pull up this plant?" while the last day is playing.

These are only tested:
- The picked seed is sown next. A pod has the seeds that the first release dealt, apart from any repeats.
- The page can tell whether a day is still playing. Sowing asks at most one question, and none needlessly. Going back changes nothing.

### Saving, and other tabs

The browser keeps the plant, its plan, the seeds, the stars and Mute. It doesn't keep the stem itself, but a diary of days and cuts from which the plant is grown again. Tabs that are open together share all of these.

These are proved:
- A diary gives the same plant as was grown move by move. No move is changed or taken back until a new plant is sown, so there's no undo.
- A day, a cut, a pick of a seed, a sowing or an edit is dropped if the plant has changed since the player saw it. A day or an edit is also dropped if the plan has, but a cut or a sowing isn't. Whatever is dropped calls for a notice.

These are only tested:
- A tab passes on what its player last saw. After a drop, it shows the notice and the plant as it is now.
- A plan of one day is saved too, so a reload keeps a lamp that has been moved.
- Another tab's edit doesn't interrupt a demonstration or the shears.
- A tab that couldn't save says so, and goes on with its own plant.

### Cargo day's two trays

Cargo day has bags at the upper left, at the lower left and on the right. The first of them is 180 mm left of the hub and 125 mm above it. An old save may have been grown on the tray's first edition, which has that bag at the top.

It's proved that such a plant keeps the stem, the catches and the days that its own tray gives it. It moves to today's tray whenever that changes none of those.

These are only tested:
- A save that names no edition is recognized as an old one, and its tray is just as it was. The top bag stays until the next sowing, and the stars that it earned stay for good.
- Every new plant is on today's tray, and so are Show me and the map in Missions.

### Damaged saves

Damage to one part of a save never costs another that can be read. The parts are the plant with its picked seed, the plan, each mission's best and each seed in the tin.

These are proved:
- The game is put together from just the parts that could be read, and the others are counted as lost. So it gains no star, seed or stem, except that a new game's sprout replaces a lost plant.
- A plan is kept whole or not at all. It's only kept with its plant, and if it fits the gear and the water.
- No text is read as a plant with a cut that's impossible on both editions of its tray. The check of cuts never refuses a plant whose cuts were all possible on its own tray.

Telling which parts are damaged is only tested, and so are these:
- A grown plant is damaged if it lacks a setting, its mission, its luck or its seed, if its edition can't be read, or if it has an impossible cut. A best is damaged if it's less than one day, and of two bests for one mission, the slower is kept. If the text can't be read at all, everything starts new.
- Every save that any release wrote opens with no notice. So in Cargo day, a cut that was only possible on the other tray is accepted if the plant could have changed trays since.
- A notice says what was lost. The next save sets the damaged text aside, under `seedling-in-orbit.unread`, or `.unread.2` and so on if that's taken.
- If there's no room for that copy, the game still saves if it can. The text is then gone for good, and a notice says "There was no room to keep a copy of the damaged save." If the save fails too, the text stays where it is.

### Notices, presses and the screen

These are all only tested:
- A notice of a loss, of no room or of a dropped move never blocks play. It stays until it's dismissed, or the player's next day, cut, pick of a seed or sowing is accepted. Editing the plan leaves it up.
- Closing something never changes the plan. A double click or tap acts just once if its first press puts something else under the pointer, as closing a dialog, a notice or the shears does, or "Back to my plant". The second press is dropped if it starts within half a second of the first one's end, and within 10 pixels of it, or 48 for a finger. Any other press works as usual, as do two quick ones on the same control or on the tray.
- A swipe that starts on any slider and scrolls the page changes no setting. A finger only sets a slider once it lifts, or has moved sideways.
- The tests also cover the missions' layouts, Mute, reduced motion, the description for a screen reader, and windows down to 320 by 256.

## Limits

- Stet's pages are experimental, and the proofs of the page rely on its model of them. The proofs say what happens if the code runs to its end, and don't rule out its stopping with an error.
- The game has only been tried in Chromium. Nothing tests how a tone sounds, tries a real screen reader or times a drag.
- The tip has been seen 82 mm past the rim, and off the picture.
- A swipe that starts just after a closing tap, and near it, doesn't scroll.
- A browser that's killed can lose about the last minute's saves.
- If two tabs save within a few milliseconds, one move may be lost.
- Damage that leaves a likely save isn't noticed, such as a changed digit, another possible cut or a list that's cleanly removed. It can change the stem, the stars or the seeds. A cleared save looks like a first visit, even to a tab that's open.
- In Cargo day, damage can go unnoticed if it leaves a cut that was possible on the other tray.
- If the tin's copy of the growing plant's seed is damaged, the tin offers that seed only until another is sown.
- A growing plan's second day takes down the "no room" notice, since each of its days counts as a move.
- Going back to a release that knows only Cargo day's first tray can regrow a newer plant on it, and take back its key.

## The code

It's all in site/src, and each file's first lines say what it's for.

- rules/ has the rules and their claims, with no vars or views. Start with segment.stet, stem.stet and snare.stet. Read about editions in roster.stet before you change a tray.
- game/ has the player's plant, and a file each for planning, growing, the shears and sowing. game.stet says what the page is doing and showing. The plant comes through a cache that's proved not to change it.
- saved.stet and damage.stet keep the save. It's proved that only saved.stet's four changes and Mute write to the browser's storage.
- paint/ draws the canvas, and parts/ has the views that several screens share. app.stet puts the other views together, and has the claims about the page.
- Tests are beside the code that they check, or else named for their subject, as tabs.tests is. Their helpers are in helpers.tests, rules/samples.tests and rules/sample_saves.tests.

To time a drag with six days planned on the longest stem, run `stet profile site/src/planner.tests --only "dragged round"`. A preview takes about 4 ms there.

The page uses Stet's look, icons, dialogs, tabs, toasts and shortcuts. It leaves out extra/undo, which would unharden the stem, and extra/zoomable and extra/gestures, since the whole tray is always in view and a drag moves the lamp. It has no tooltips, since the astronaut's advice says those things in one place.
