# Reviews

Nothing below is still open. The three bugs are fixed, and so are dragging an animal by its back and
snapping to an undone arc. The owner has settled the other questions as the game stands.

## 2027-01-08, a second review, at 5ba65f1

Two bugs, both in what the page shows. I found no lost data, panic or wrong figure. I looked where
the first review, below, didn't. The code hasn't changed since then, so its bug is still open.

### Bugs

**1. If the browser's graphics are reset, the valley vanishes until the page is reloaded.** A browser
can do that by itself, as when a graphics driver restarts. I forced it, so I can't say how often
players would meet it.
- Input: open a new game in Chromium, with its canvas on the GPU. Headless, that takes
  `--enable-gpu --ignore-gpu-blocklist --use-angle=swiftshader --enable-unsafe-swiftshader`. Send the
  DevTools command `Browser.crashGpuProcess`, and wait. The canvas gets `contextlost`, and then
  `contextrestored`.
- Right answer: the valley is drawn as before. The browser has given the canvas back, and the game
  goes on taking drags, so the player has to see what they're planting on.
- What it did: the ground, plants, boulders and the tools' pictures were gone, with no message. The
  animals stood on a dark background, and smeared across it when they moved. An arc of ferns still
  cost 12 seeds. Next season didn't mend it. Laying firm ground brought back the ground alone, so the
  valley then looked bare, and so did the one from New valley. A reload mends it, and keeps the game.

**2. The journal leaves out a season that's over, and says that it wouldn't.** This one is small.
- Input: in a new game, press Call the herd and Skip. The panel says "All fed!" Open Journal.
- Right answer: a row for season 1, with 160 mouthfuls in 139 steps, or else words that say when it
  will come. The journal itself says "Each season is written here once it's over."
- What it did: it showed that sentence, and no row. The row came only after Next season.

### For the owner to decide

- **On a tablet, a new game's list shows only Pip.** At 1024 by 768 with touch, Sedge and Juniper have
  to be scrolled to inside the list. It's as short at 1024 by 1366, with over half the screen empty.
- **"Thinking" can go on and on,** and README.md says that its ending is only tested. If the request
  for the worker's script hangs, later waves still had no forecast after 20 seconds. If that request
  fails, the page works them out itself, as it should.
- **Undo goes back 200 changes,** and a change of wave counts as one. Neither README.md nor How to play
  gives the limit.

### What I tried

It was on the built page in headless Chromium, and not on a real phone or tablet.
- 900 random strokes, Escapes, wave changes, Undos and Redos, with the six tools that change the valley
  and all three shapes. The patches changed, the bill in the hint, the seeds and the save all agreed
  with a separate model.
- How to play's gaps, in slanting walls. Nine walls on the page agreed with it, and so did 816 places
  for a gap in a model.
- Going Back to a page that the browser had kept, after playing on in a newer one. It took up the
  newer game, and didn't save over it. With storage forbidden, the game plays on and says so.
- A season of nine in three waves, watched with Fast and pauses, ended just as it did with Skip.
- 30 valleys from New valley, each reopened with a herd of nine and played to the end.
- The worker's script missing, replaced by a web page and cut off, and 40 quick strokes with waves.
- A journal of 1,200 seasons, sorted and scrolled, in English, German and Arabic locales.
- 15 window sizes from 320 to 2560 wide, and double taps on the season's buttons at three phone sizes.
- Shortcuts after the focused button is disabled, a pen, and a right click or H in mid-drag.

## 2027-01-08, at b8674aa

One small bug, in Move. I found no lost data, panic or wrong figure. A patch is (column, row).

### Bug

**A press inside an animal's ring can be told "There's no animal there".**
- Input: a new game at 1366 by 800. Pick Move. Press on Juniper's dashed line, just inside the east
  side of its ring, which is 1.6 m from its middle, at pixel (182, 383). Drag to (2, 30), and let go.
- Right answer: Juniper starts at (2, 30). How to play says to "press in the ring at an animal's
  feet", and README.md says that the ring shows where to press. It reaches 1.95 m from the middle.
- What it did: nobody moved, and it said "There's no animal there. Press at an animal's feet, and
  drag." The same happens 1.8 m east, 1.7 m west and 1.7 m southeast of Juniper's middle, 1.2 m south
  of Sedge's, and 0.55 m east of Pip's. By my sums, about a sixth of Juniper's ring is like this, and
  a third of Pip's, though that's mostly under its outline.

### For the owner to decide

- **Dragging Sedge by its back moves Juniper.** In a new game, press on Sedge's spots, 1.4 m above
  its feet, and drag to (2, 30). Juniper goes there, since that patch is under its body. README.md
  says to press at the feet, but the drawn animal is what a player would reach for. Undo mends it.
- **An arc snaps to the last one's peg, even after Undo.** Drag ferns from (8, 8) to (12, 8), undo,
  and try a patch further east, from (9, 8) to (13, 8). That lays a 5 m arc round (8, 8), and not a
  4 m one round (9, 8). So an arc can't simply be shifted by a patch. How to play doesn't mention it.
- **The sand is drawn past both ends of the shore.** Letting Pip go on it at (1, 36) or (1, -2) says
  "An animal has to start on the shore", though that's what it looks like.
- **Gaps that are wide enough can be refused,** as README.md says. With boulders down column 7, a
  gap of two patches from row 18 leaves Sedge with "No way to food", and one of four does the same
  to Juniper. How to play says that a Brachiosaurus needs "four or five".
- **An unreadable save can't be got back from the page.** Its text is kept, and a second one doesn't
  overwrite the first, but it takes the browser's developer tools to reach either.

### What I tried

All of it was on the built page in headless Chromium, with mouse, key and touch events. None of it
was on a real phone.
- 63 seasons in random valleys, with herds of three to nine, random waves and 630 random moves,
  against a separate model that measures real lengths and angles. They agreed on every move made or
  refused, forecast, mouthful, step, wasted step, reason for hunger, seed and next season's valley.
- Name tags in 120 huddles of nine on the shore, and in each frame drawn of the ticket's case 8. No
  two touched, and no line ran under the wrong one.
- Double clicks on Skip and Next season, keys behind dialogs, Undo and Redo across Replan, moving
  by keyboard and by finger, a drag off the canvas, and four orders of two or three fingers.
- Two tabs at once, a reload at a season's end, full storage, a save cut short, and saves from
  before Move and before waves.
- Nine animals in a valley that's all ferns, nearly bare or bare, with a journal of 500 seasons.
  Calling the herd and skipping took under two seconds.
