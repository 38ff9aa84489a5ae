# Reviews

## 2027-01-08, at b8674aa

One small bug, in Move. I found no lost data, panic or wrong figure. A patch is (column, row).

### Bug

**A press inside an animal's ring can be told "There's no animal there".**
- Input: a new game at 1366 by 800. Pick Move. Press on Juniper's dashed line, just inside the east
  side of its ring, which is 1.6 m from its middle, at pixel (182, 383). Drag to (2, 30), and let go.
- Right answer: Juniper starts at (2, 30). How to play says to "press in the ring at an animal's
  feet", and README.md says that the ring shows where to press. It reaches 1.95 m from the middle.
- What it did: nobody moved, and it said "There's no animal there. Press at an animal's feet, and
  drag." The same happens 1.8 m east, 1.7 m west and 1.7 m southeast of Juniper's middle, 1.2 m south
  of Sedge's, and 0.55 m east of Pip's. By my sums, about a sixth of Juniper's ring is like this, and
  a third of Pip's, though that's mostly under its outline.

### For the owner to decide

- **Dragging Sedge by its back moves Juniper.** In a new game, press on Sedge's spots, 1.4 m above
  its feet, and drag to (2, 30). Juniper goes there, since that patch is under its body. README.md
  says to press at the feet, but the drawn animal is what a player would reach for. Undo mends it.
- **An arc snaps to the last one's peg, even after Undo.** Drag ferns from (8, 8) to (12, 8), undo,
  and try a patch further east, from (9, 8) to (13, 8). That lays a 5 m arc round (8, 8), and not a
  4 m one round (9, 8). So an arc can't simply be shifted by a patch. How to play doesn't mention it.
- **The sand is drawn past both ends of the shore.** Letting Pip go on it at (1, 36) or (1, -2) says
  "An animal has to start on the shore", though that's what it looks like.
- **Gaps that are wide enough can be refused,** as README.md says. With boulders down column 7, a
  gap of two patches from row 18 leaves Sedge with "No way to food", and one of four does the same
  to Juniper. How to play says that a Brachiosaurus needs "four or five".
- **An unreadable save can't be got back from the page.** Its text is kept, and a second one doesn't
  overwrite the first, but it takes the browser's developer tools to reach either.

### What I tried

All of it was on the built page in headless Chromium, with mouse, key and touch events. None of it
was on a real phone.
- 63 seasons in random valleys, with herds of three to nine, random waves and 630 random moves,
  against a separate model that measures real lengths and angles. They agreed on every move made or
  refused, forecast, mouthful, step, wasted step, reason for hunger, seed and next season's valley.
- Name tags in 120 huddles of nine on the shore, and in each frame drawn of the ticket's case 8. No
  two touched, and no line ran under the wrong one.
- Double clicks on Skip and Next season, keys behind dialogs, Undo and Redo across Replan, moving
  by keyboard and by finger, a drag off the canvas, and four orders of two or three fingers.
- Two tabs at once, a reload at a season's end, full storage, a save cut short, and saves from
  before Move and before waves.
- Nine animals in a valley that's all ferns, nearly bare or bare, with a journal of 500 seasons.
  Calling the herd and skipping took under two seconds.
