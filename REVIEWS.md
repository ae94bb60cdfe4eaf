# Reviews

## 2027-01-09, at f7d19b2

Two small bugs, and neither changes a plant in ordinary play.

### Bugs

**1. A save with an impossible cut gives a stem that the player never grew, with no notice.**
- Input: in First light, grow four days with the lamp at 0°, 0°, 90° and 90°, cut the stem back to 150 mm, and grow two more at 0° and 60°. The tip is 49 mm from the hub. In the save, change `{"prune":25}` to `{"prune":-25}`, and reload. 0 and 2500 do the same.
- Right: "Your save was damaged, and the plant was lost.", as it says for `{"prune":"x"}`. README.md says that damage never gives a stem that wasn't in the save. It only excuses damage that leaves a likely save, and the game can never save such a cut.
- Seen: no notice. It's day 6, the piece that was cut off is back, and the tip is 224 mm from the hub.

**2. While a day plays, setting a later day puts the wrong lamp and shade on the tray.**
- Input: in Cargo day on day 0, with the lamp at 0°, press Grow a day. While it plays, move the lamp to 305°.
- Right: the lamp stays at 0° on the tray until the day ends. README.md says that the plan can be edited while a single day plays, and "The tray has the playing day's lamp meanwhile". It and the ticket also say that the shade that a stem feels is the shade that's drawn.
- Seen: the lamp jumps to 305°, the whole stem is drawn in shade, and it reads "The tip feels 0% light". The stem goes on bending toward the lamp at 0°, of which it feels about 50%. Dimming a later day that's planned at 305° does the same. It lasts under a second, and the plant grows correctly. A comment in game.stet suggests that it's meant, in which case the two rules need an exception.

### For the owner to decide

These are gaps that README.md names. Each was tried, and gives no notice.

- **Going back to a release from before the bag's move can take back a win.** Win Cargo day as in the ticket's case 4, load the page from c9439c0, and move the lamp. In today's release too, the key is then adrift, the tip is against the rim and the pod has gone. The stars stay. An old tab that's merely left open shows that wrong plant, but can't save it, and says so.
- **A changed digit isn't noticed.** In a won First light, changing one day's lamp from 120 to 320 takes back the mug. A best of 1 day gives three stars, and a picked seed on a plant that has no pod shows in the tin.
- **A cleared save takes an open tab's game with it.** If the save is removed while a tab is open, that tab starts a new game at once, though it still had the plant, the stars and the seeds.

### What was tried, and held

The built page was played in Chromium, with real mouse and key events.

- The ticket's cases 2 to 4, and Show me in Cargo day. No spin or brightness wins it with station stock and the lamp left at 0°. At 60 rpm just one of the 729 seeds does, and not within par.
- A plant and a plan that c9439c0 saved under the top bag, carried on to a win in this release.
- Double clicks and a held Enter on the console's buttons, keys with Caps Lock or Ctrl or behind a question, and a drag that ends off the tray.
- The last days of water, a bare stump, and 14 odd or damaged saves.
- Two tabs, with 1,145 random steps and reloads between them. None sowed or cut unasked, or panicked. A tab whose storage had been full didn't overwrite the other's stars.
- The largest save, with 729 seeds, ten bests and six days planned on day 34. Moving the lamp takes about 12 ms.
- 40 open trays, each of which a search finished with station stock in 14 to 18 days, against a par of 24. In 1,500 random games, the stem went at most 67 mm past the rim.
- Slips planted in a copy. The page's claims refused a key that cuts, an ignored "Go back", and sowing over another plant than the one asked about. Every claim still held when the page previewed the wrong plan, grew a day on picking one, kept the plan on any sowing on day 0, or gave stars for sowing. Tests caught each of those four.
