# A Seedling in Orbit

A puzzle game in a web page. You raise a plant on a space station, and steer it with a lamp and a spinning tray until its stem loops round the tools that have floated off. There are nine missions, and an open tray that's different each time.

    stet run --watch    # serves it at http://127.0.0.1:8080
    stet prove          # proves the claims
    stet test           # runs the tests, which need Node 22.15 and Chromium

It's written in Stet, whose pages are experimental. It has only been tried in Chromium.

## How to play

1. Drag the lamp round the rim, and set its brightness and the tray's spin. The green stem turns toward the lamp, and toward the hub when the tray spins. The dotted line is tomorrow's stem.
2. Grow a day. The oldest green stem turns brown, and keeps its shape.
3. Close a loop or a hook round each handle before the water runs out. Par earns three stars, and half as long again earns two.
4. Save one seed from the plant's pod, to breed a shoot that turns more tightly.

Prune cuts off a mistake, but doesn't give its days back. Show me plays the ground crew's answer. Help lists the keys. The browser keeps your plant, seeds and stars.

## The rules, and how they're kept

**Each young segment bends according to the light, pull and curvature at its own position.**
- Proved: in every step, a young segment's new curl is its own response, which is worked out from that one segment, the seed and the day's conditions. The stem is always in one piece.
- Only tested: the response's formula, the light and the pull that go into it, and each segment's length.

**Hardened segments never bend again, and their number never falls unless the player prunes.**
- Proved: everything that can be done to a plant, other than a cut, leaves each hardened segment exactly where it was and still hard. A cut leaves all that's below it as it was. At most 14 segments are ever young.
- Only tested: that the page cuts only when it's asked to, and that a reload grows the same plant again from its saved moves. Starting over sows a new plant, and there's no undo.

**A tool is retrieved only when the stem actually encloses its handle.** That takes a stretch of stem that goes round the handle without cutting into it, and whose ends are closer together than the handle is wide.
- Proved: after each step, a tool that was adrift is retrieved if there's such a stretch, and not otherwise. Nothing else retrieves one, and one that's retrieved stays so. Such a stretch always has stem above, below, left and right of the handle's center, and no joint inside the handle.
- Only tested: where the tools drift to, and that this meaning of "encloses" agrees with a model that tries to slide the handle out.

It's also proved that a pod's seeds are within two levels of their parent, that sowing puts the saved seed in the tin and takes none out, and that a slower finish never replaces a quicker one. Tests show that each of the nine missions can be done within par. Nothing shows that for every open tray.

The drawing, the controls and the saving are only tested. No test listens to the sound.

## Where the brief was silent

- Tools float just above the stem, so it never pushes them, and one can drift into a loop that has already hardened. The cabin's fans move them, and the spin doesn't.
- A shoot gets no longer while its tip is at the rim. Stowage bags stop light, but not the stem.
- A plant sets seed when its mission ends, if it retrieved at least one tool.
- Tabs that are open together share one plant.

## The code

- site/src/rules/ has the rules and their claims, with no vars or views. Start with segment.stet, stem.stet and snare.stet.
- site/src/paint/ draws a frame on the canvas.
- site/src/game.stet has the state. The files beside it are the views, the day's animation, the demonstration, the sound and the saving.

The page uses Stet's look, icons, dialogs and shortcuts. It leaves out extra/undo, which would unharden the stem, and extra/zoomable and extra/gestures, since the whole tray is always in view and a drag moves the lamp. It has no toasts or tooltips, since the astronaut's advice says those things in one place.
