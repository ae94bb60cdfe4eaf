# Reviews

## 2027-01-09, at f7d19b2

Two small bugs, and neither changes a plant in ordinary play.

### Bugs

**1. A save with an impossible cut gives a stem that the player never grew, with no notice.**
- Input: in First light, grow four days with the lamp at 0°, 0°, 90° and 90°, cut the stem back to 150 mm, and grow two more at 0° and 60°. The tip is 49 mm from the hub. In the save, change `{"prune":25}` to `{"prune":-25}`, and reload. 0 and 2500 do the same.
- Right: "Your save was damaged, and the plant was lost.", as it says for `{"prune":"x"}`. README.md says that damage never gives a stem that wasn't in the save. It only excuses damage that leaves a likely save, and the game can never save such a cut.
- Seen: no notice. It's day 6, the piece that was cut off is back, and the tip is 224 mm from the hub.

**2. While a day plays, setting a later day puts the wrong lamp and shade on the tray.**
- Input: in Cargo day on day 0, with the lamp at 0°, press Grow a day. While it plays, move the lamp to 305°.
- Right: the lamp stays at 0° on the tray until the day ends. README.md says that the plan can be edited while a single day plays, and "The tray has the playing day's lamp meanwhile". It and the ticket also say that the shade that a stem feels is the shade that's drawn.
- Seen: the lamp jumps to 305°, the whole stem is drawn in shade, and it reads "The tip feels 0% light". The stem goes on bending toward the lamp at 0°, of which it feels about 50%. Dimming a later day that's planned at 305° does the same. It lasts under a second, and the plant grows correctly. A comment in game.stet suggests that it's meant, in which case the two rules need an exception.

### For the owner to decide

These are gaps that README.md names. Each was tried, and gives no notice.

- **Going back to a release from before the bag's move can take back a win.** Win Cargo day as in the ticket's case 4, load the page from c9439c0, and move the lamp. In today's release too, the key is then adrift, the tip is against the rim and the pod has gone. The stars stay. An old tab that's merely left open shows that wrong plant, but can't save it, and says so.
- **A changed digit isn't noticed.** In a won First light, changing one day's lamp from 120 to 320 takes back the mug. A best of 1 day gives three stars, and a picked seed on a plant that has no pod shows in the tin.
- **A cleared save takes an open tab's game with it.** If the save is removed while a tab is open, that tab starts a new game at once, though it still had the plant, the stars and the seeds.

### What was tried, and held

The built page was played in Chromium, with real mouse and key events.

- The ticket's cases 2 to 4, and Show me in Cargo day. No spin or brightness wins it with station stock and the lamp left at 0°. At 60 rpm just one of the 729 seeds does, and not within par.
- A plant and a plan that c9439c0 saved under the top bag, carried on to a win in this release.
- Double clicks and a held Enter on the console's buttons, keys with Caps Lock or Ctrl or behind a question, and a drag that ends off the tray.
- The last days of water, a bare stump, and 14 odd or damaged saves.
- Two tabs, with 1,145 random steps and reloads between them. None sowed or cut unasked, or panicked. A tab whose storage had been full didn't overwrite the other's stars.
- The largest save, with 729 seeds, ten bests and six days planned on day 34. Moving the lamp takes about 12 ms.
- 40 open trays, each of which a search finished with station stock in 14 to 18 days, against a par of 24. In 1,500 random games, the stem went at most 67 mm past the rim.
- Slips planted in a copy. The page's claims refused a key that cuts, an ignored "Go back", and sowing over another plant than the one asked about. Every claim still held when the page previewed the wrong plan, grew a day on picking one, kept the plan on any sowing on day 0, or gave stars for sowing. Tests caught each of those four.

## 2027-01-09, at 48602a0

A second look at the same code, where the review above didn't look. Two more small bugs, and the first can happen in ordinary play.

### Bugs

**1. A double click on a button that closes a dialog moves the lamp, and so spoils the saved plan.**
- Input: in a window of 1104 by 732 or 1440 by 900, grow two days of First light at 0°, and plan days 3 to 8 at 0°, 60°, 120°, 180°, 240° and 300°. Pick day 3. It reads "Plan: mug on day 8". Press Start over, and double-click "Keep it".
- Right: the plant and the plan are as they were, as they are after a single click. The player asked to keep things, and never aimed at the lamp.
- Seen: day 3's lamp is at 100°, and it reads "Plan: nothing retrieved by day 8". There's no notice, and it outlasts a reload. The player has to remember the old setting, and the next day grown hardens the new one.
- The seed tin does it too, where README.md says that picking on day 0 keeps the plan. With the seed of Light 9, Pull 9 and Straighten 1 in the tin, plan a new sprout's days at 0°, 330°, 30°, 60°, 180° and 240°, and pick day 1. At 1104 by 732, one click on that seed gives "Plan: mug on day 6". A double click moves day 1 to 250°, and gives "Plan: nothing retrieved by day 6". It did so with the clicks 50, 150 and 300 ms apart.
- The lamp also moves on a double click on a mission, "Pull it up", "Leave them" or a notice's Dismiss.
- On a touch screen of 390 by 800, with the first plan above, a double tap on "Keep it" moves day 3's lamp to 165°. One on the shears' Cancel moves it to 355°.

**2. When the storage is full, a damaged save is overwritten without being set aside, and nothing says so.**
- Input: cut the last 20 characters off a save that has six days grown, fill the rest of the site's storage, and reload. It says that everything was lost. Press D to move the lamp.
- Right: README.md says that "the next save sets the damaged text aside". So the text is kept, or else the player is told that it couldn't be.
- Seen: a new game's save has taken its place, there's no `seedling-in-orbit.unread`, and there's no further notice. The only copy of the text has gone. It takes both damage and a full storage.

### For the owner to decide

- **On a phone, a swipe to scroll that starts on a slider changes the plan.** At 390 by 800, swiping up from the middle of Brightness scrolls the page, and also takes the picked day from 100% to 50%. From Lamp position, it takes 0° to 180°. That's how Chromium's sliders work, but the player has to scroll to reach Missions, the tin and Help, and can't scroll by the tray.
- **A browser that's killed can lose a win.** Win First light by the first plan above, and kill Chromium 15 seconds later. It opens on day 2, with no notice. After 70 seconds, or an ordinary quit, the win is kept. `stet doc storage.slot` names this limit, and README.md doesn't.
- **The tip can leave the picture.** In Two at once with station stock, as lamp and rpm, grow (195, 0), (180, 30), (320, 60), (205, 60), (200, 0), (185, 0), (0, 0), (180, 0), (180, 0). The tip is 82 mm past the rim, where README.md says "some 65 mm", and is below the canvas's edge at 1104 by 732. It took a search to find.
- **After damage, the tin can show a seed that it doesn't hold.** Damage the tin's copy of the growing plant's seed. The notice says that some seeds were lost, but the tin still offers that one. Sow station stock, and it has gone for good.

### What was tried, and held

The built page was played in Chromium, with real mouse, key and touch events.

- All nine missions in turn, by plans of up to six days. Each catch that a plan's line named came on that day, and they earned 27 stars. The sliders were right after moves between missions with different gear.
- Saves made by playing c2b1805 and 714638c, with a picked seed, a best and a cut. Each opens as it was left, with no notice.
- Each kind of field in a full save, replaced by seven wrong values, removed and renamed. Only the likely saves that README.md excuses went unnoticed.
- Storage that's blocked or full. Play goes on, and it says that it couldn't save.
- Leaving and coming Back, with and without the browser's page cache, while a plan grew, while the shears were out, and after another tab's days.
- The keys after the focused control has gone, a notice over a dialog, and the pod and its question in five small windows.
- 1,792 random keys, clicks and resizes in one tab, with no error or notice.
- A winning day and another tab's edit at once. The win was lost once in ten tries, at 1 ms apart, which is the limit that README.md names. It was also lost at up to 100 ms apart when the editing tab was kept busy meanwhile.
