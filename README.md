# Groves for Long Necks

A sauropod would much rather move its neck than its feet. In this game you plant a prehistoric
valley in arcs and tiers, call the herd, and watch it carve crescents through what you've planted.
It's a web page, drawn on a 2D canvas and written in Stet, whose pages are experimental.

    stet run --watch    # serves the page, and prints its address
    stet test           # runs the tests, which need Node 22.15 or later, and Chromium
    stet test --scripts # also resets Chromium's graphics under the built page, which needs Python 3
    stet prove          # proves the claims

## Playing

Pick a plant, press where an animal could stand, and drag outward to lay an arc. Put ferns in
front, tree ferns behind them and conifers at the back. Firm ground makes a trail, and boulders
make a fence. Dashed lines show where each animal would go first. Then **Call the herd**.

A red flag marks the center of the last arc, and an arc that's begun on it or a patch away snaps to
it. Undoing an arc puts the flag back where it was before, or takes it away if there was none, and
Redo brings it back to that arc's center. Undoing or redoing anything else leaves it alone. It lasts
through Replan and Next season, but not a reload or New valley.

If everyone eats their fill, another animal joins, and the aim is to feed all nine. More mouthfuls
per step earn more seeds. **Replan** takes a season back, so that you can try it another way.
**How to play** has the figures and the keys. The game is kept in your browser, though a reload in
mid-season goes back to that season's planting. If a saved game can't be read, the page says so and
starts again, and the old text is put aside in the browser's storage, as `valley.unread`.

A season has its row in the **Journal** as soon as it's over, and counts toward "You first fed all
nine". Replan or a reload takes the row away again, and Next season keeps it.

While a season is over with everyone fed, the herd's list says who joins next, or after a triumph
to try it in fewer steps. Replan and Next season both bring back the usual goal.

If the browser's graphics are reset, everything is drawn again as soon as they're back. The zoom,
Undo and a season that's under way are kept.

On a touch screen, one finger plants, and two zoom the valley up to four times and slide it.
- A second finger drops the drag that's under way, even if it lands beside the valley. Nothing is
  planted, cleared or complained of until all fingers have lifted and a new drag begins.
- The place between the fingers stays there, until an edge of the picture reaches the frame's.
- Zooming works in every phase, and the view is kept from one to the next. It isn't saved, and Undo
  leaves it alone. **Whole valley** and **New valley** bring it all back.
- When it's zoomed in, the view follows the keyboard's cursor, and a line, a brush or a move that's
  dragged off the frame stops at the edge. An arc can still reach out of sight.
- While the herd is out, one finger on the valley scrolls the page.

### Starting places

To start an animal nearer its food, pick **Move** (key 7) while you're planting. Press on its torso
or in the ring at its feet, drag to another patch of the shore and let go. That patch is now its
starting place.
- A press on a torso, as it's drawn, takes that animal, even over another's ring. Where two overlap,
  it takes the one in front. Necks, tails and name tags don't count.
- A press that's on no torso takes the animal whose ring it's in. In two rings, it takes the one whose
  middle is nearer, or else the first in the list. A press anywhere else takes nobody.
- The keyboard takes the animal whose body is over the cursor's patch.
- It's free, has no shapes and costs the animal no steps. Undo and Redo treat it like a stroke, and
  the forecasts follow it. A drag with any other tool moves nobody.
- The rings show while Move is in hand. While you drag, a faint copy shows where the animal would
  stand, in a ring that's red if it can't.
- The whole body has to be on the shore, clear of the cliffs, the lake and the other animals. A move
  that can't be made changes nothing, and a message says why.
- Starting places are saved, and last through Replan and Next season. A new valley and an older save
  have the usual ones.
- A newcomer joins at its usual place. If that's taken, or would shut out a later newcomer, it has
  the nearest one that will do. A move that would leave one no room on the whole shore is refused.

### Waves

Animals that set out together race for the same grove. To hold some back, give each one wave 1, 2 or
3 in the herd's list while you're planting. It's free, and Undo and Redo treat it like a stroke.
- Waves are saved, and last through Replan and Next season. A newcomer is in wave 1, and so is
  everyone in a new valley or an older save.
- **Call the herd** sends the lowest wave that has anyone in it. The others are "Waiting" at their
  starting places, which costs no steps, and their bodies are in the way like any others.
- The next wave that has anyone in it sets out by itself, once every animal that's out is full or has
  no pick. It finds the valley as they left it. One that's still hungry keeps looking, and goes on if
  a way opens. The season ends after the last wave, and **Skip** goes to that end.
- When more than one wave is in use, the season's panel names the one that's out.
- While you're planting, "Sees … in … steps" and the dashed lines show the pick that each animal will
  make when its own wave sets out, or else it says "Nothing in range". Later waves' lines are dotted.
  Their forecasts come a moment late, and until then they say "Thinking" and have no lines.

### Seeing whom to hold back

- Once the herd is called, a row says how many steps went toward picks that the animal then gave up,
  as in "14 wasted".
- When the season is over, a hungry animal is "Out of steps" if, with unlimited stamina, it could now
  walk to some food that it eats. Otherwise it has "No way to food".
- Pressing a name picks that animal out, in any phase. The others fade, and the valley shows only its
  lines, footprints, crescents and crosses. Pressing the name again shows everyone. The choice lasts
  through Replan and Next season, and New valley clears it. It isn't saved or undone.
- Name tags keep clear of each other, and crescents and dashed arcs stop at the foot of the cliffs.

## The rules, and how each is checked

The proofs cover the game's rules, and not the page. That the page hands your drags to those rules,
saves the result and shows it rightly is only tested. The proofs also have these limits:
- They don't show that the game never hangs or stops with an error. Indexes and sums that couldn't be
  proved safe are checked as it runs.
- They take the game's facts as given: who eats what, what's solid, what counts as bare shore, and
  each size and price.
- Where they speak of a walk or of the food at a stand, they go by the game's own account of which
  steps have room, and of what a neck can reach. Those are tested against real lengths and angles.

**Each animal picks its next stand by the most reachable food per step walked.** That counts all the
food in reach, even past its appetite, and four steps for settling.
- Proved: when an animal picks, no other walk gives more food per step, given the steps that it has
  left, the food that remains and where the others are. One that's in mid-step counts as being at
  that step's end.
- Proved: there's always a pick if such a walk leads to food, and a season doesn't end while a hungry
  animal has one.
- Proved: the picked walk is unbroken, and has room all along when it's picked. An animal that
  settles does so at its pick, in just the steps that it expected. Every meter is counted, even on a
  walk that's given up, and no animal walks past its stamina.
- Only tested: that a walker keeps going, when it gives up a pick, and that a season ends.

**A body never crosses a gap narrower than itself.** A body is a disc at the animal's feet, without
its neck or tail. The cliffs and the lake count as rows of boulders.
- Proved: at no point of a step does a body overlap a trunk, a boulder or another body, even one
  that's moving. Whenever it passes between two of those, the gap is at least as wide as it is.
- Proved: a step moves one body by one patch. A step that has room is held up only while some animal
  is in mid-step.
- Only tested: that a body does get through a wide gap. Bodies step from patch to patch, so a gap
  that's only just wide enough may still be refused.

**A mouthful is eaten only once, even where two necks can reach it.**
- Proved: from a season's first beat to its last, the mouthfuls on the plants and those in stomachs
  add up to what the valley began with. No plant gains one, no stomach loses one, and nobody eats
  past their appetite.
- Proved: a bite moves one mouthful from one plant to one animal, and changes no other. That plant
  is its food, is in reach of the stand that it settled at, and isn't behind a trunk. A hungry animal
  leaves a stand only once there's nothing left there to bite.
- Proved: a step crushes just the seedlings under the place where it ends, and leaves every other
  patch alone.

**Going hungry is never thrifty.** A season earns 60 seeds, plus 40 times the mouthfuls divided by
the counted steps, rounded down. A full animal counts the steps that it took, and a hungry one its
whole stamina. The panel, the herd's list and the journal show the steps that were really walked.
- Proved: if the others eat and walk the same, an animal's going hungry never earns more seeds than
  its being fed. The counted steps are never fewer than those walked, and are the same when everyone
  is fed.
- Only tested: the exact number of seeds, and of counted steps when someone goes hungry.

**An animal does nothing before its wave sets out, and no wave sets out too soon.**
- Proved: until its wave sets out, an animal stays at its starting place, with no steps and no
  mouthfuls. The lowest wave goes first, and the rest follow in order. None sets out while a hungry
  animal that's already out could walk to food in the steps that it has left, and the season doesn't
  end while anyone is waiting. Everyone keeps their wave into the next season, and a newcomer is in
  wave 1.
- Only tested: that the next wave does set out, and that with everyone in one wave a season goes as
  it did before there were waves. That's compared with four seasons that were recorded then.

**Each animal starts the season from the place where you saw it while planting.**
- Proved: a move that's made puts the animal that was taken on the patch where it was let go, and
  leaves the rest of the herd where it was. Letting go on the patch that was pressed moves nobody. A
  season begins with each animal at its saved place, with no steps taken. Planting and Next season
  change no place.
- Proved: moves, planting and seasons always leave all nine with places on bare shore, clear of each
  other. That includes those who are yet to join. A save is checked for this whenever it's opened.
- Proved: dragging an animal to a new patch, other than the one that was pressed, is refused only if
  there'd then be no such places for all nine, without moving someone else in the herd.
- Only tested: that you see those places while you plant, what's shown during a drag, and the reason
  that's given for a refusal. It's also only tested that a newcomer's place is the nearest, that a
  new valley has room at the usual places, and that a good save is accepted.

**Move takes the animal that you see where you press, and never another.**
- Proved: a press that's on any torso takes an animal whose torso is there. Otherwise it takes one
  whose ring it's in, and it takes nobody only if it's on no torso and in no ring.
- Only tested: that those torsos and rings are the ones that are drawn, and which of two animals is
  taken, by pointer or by keyboard.

**A move never changes the valley or the seeds.**
- Proved: a move changes nothing in the game but its starting places, and one that's refused changes
  nothing at all.
- Only tested: that with nobody moved a game goes as it did before. The four recorded seasons and the
  other tests' figures are unchanged.

**The forecast is the first pick that the animal really makes.**
- Proved: unless it's still "Thinking", a forecast is the pick that the animal makes when its wave
  sets out. That includes its way there, and finding nothing. A forecast for another valley, other
  waves or other starting places is never given.
- Only tested: that "Thinking" ends.

**A row says what was wasted, and why an animal went hungry.**
- Proved: an animal's wasted steps grow only when it gives up a pick, and then by all the steps that
  it has taken since it made that pick.
- Proved: a hungry animal is "Out of steps" just when some walk, of any length, would take it from
  where it ended to a stand with food for it, past the other bodies where they ended.

**A touch with two fingers never changes the valley or the seeds.**
- Proved: a touch on the valley counts as a pinch just from when its second finger lands until its
  last one lifts.
- Only tested: that a pinch drops the drag and changes nothing, and that a finger beside the valley
  drops it too. Touch is tested in Chromium, and not on a real phone.

**At any zoom, you plant on the patch that you see under your finger.** The exception is an arc
that's begun next to the red flag. It snaps to the flag, so that tiers line up.
- Proved: the sums for where you press and for where things are drawn agree, to a millionth of a
  meter, anywhere in the frame. A pinch leaves the zoom between one and four times.
- Only tested: that the canvas draws by those sums, that the nearest patch is the one planted, that
  the valley fills its frame, how the view follows the fingers and the cursor, and where the flag is.

**You get what you pay for.**
- Proved: a stroke costs exactly the tool's price for each patch that it changes, and changes none
  outside its shape. While the seeds last, planting passes over no bare soil in that shape.
- Proved: each tool places what it says. No tool changes the shore, and only Clear works on a tree, a
  seedling or a boulder.
- Only tested: the shape that a drag lays, and what a tool does on ferns, marsh and firm ground.

**The valley grows back between seasons.**
- Proved: the next season's valley is as the herd left it, with each surviving plant made whole and
  nothing else changed. So a trampled seedling doesn't come back.
- Proved: the herd grows by one, up to nine, just when everyone has eaten their fill. A season earns
  at least 60 seeds.

**The journal has exactly one row for each season that's over and hasn't been taken back.**
- Proved: Next season saves one more row, and leaves the earlier ones alone. Planting and moves
  change none.
- Only tested: a row's figures, that it shows as soon as its season is over, and that Replan or a
  reload takes it away.

**A reset of the graphics changes nothing in the game, and leaves nothing undrawn.**
- Only tested, by the scripts in test/, which crash Chromium's GPU process in each phase.

Everything else is only tested, including where the name tags go. One test wins the first valley
within eight seasons. The valleys from **New valley** are random, and no test shows that they can be
won.

## Settled rules, where the brief was silent

- Settling into a stand counts as four steps, so turning on the spot isn't free.
- Tree ferns were added as a middle tier. A neck passes over one only to reach a conifer, which is
  what makes tiers work.
- Firm ground that's cleared becomes soil, even in the marsh.
- A gap that's only just wide enough may be refused: 2.3 m for a 2 m Diplodocus, and 3.3 m or
  sometimes more for a 3 m Brachiosaurus. How to play gives the gaps that work.
- A full animal stays where it finished, even in a gap, so one that's behind can go hungry. A walker
  notices only when its next step is blocked.
- Planted ferns are ready at once, and trees take a season. A cropped fern is a seedling again.
- A body is a disc. Tails and idle necks don't collide, and animals don't block each other's sweeps.
- An animal counts all the food in reach, even if it has no room for it or another is heading there.
  It picks again if its next step is blocked, or if over half of that food goes before it arrives.
- An animal takes up the whole of a step until it has finished it. One that's behind waits for it,
  which costs no steps.
- Hungry animals look again once a second, and the next wave sets out after a look that finds nothing.
  So it can start up to a second after the last mouthful.
- A pick that's blocked counts as given up, even if the animal then picks the same stand by another
  way.
- The panel names a wave only while the herd is out, and not while planting or once the season is over.
- While one animal is picked out, its crosses are drawn over everything, so that they can be counted.
- A name tag that's close to another animal, or has been pushed aside, has a line to its own. A tag
  moves up to about 5.5 m to keep lines from running under the wrong tag, or crossing.
- Undo goes back 200 changes, and a move or a change of wave counts as one.
- A body can't start partly off the shore, where a boulder or a tree could later be put under it.
- An animal that's picked out is drawn in front of the rest. Otherwise the further south is in front,
  or else the first in the list. A torso includes its outline, and a ring ends at its white line.
- On a patch that's under two bodies, the keyboard takes the one whose middle is nearer, or else the
  one that's first in the list.
- A body's middle goes to the patch where you let go, wherever you took hold of it. Letting go on the
  patch where you pressed moves nobody.

## Known limits

- On a tablet, the herd's list is short. At 1024 by 768, a new game shows only Pip until you scroll
  inside the list. It's as short at 1024 by 1366, where there's room to spare.
- "Thinking" lasts for as long as the download of the worker's script hangs. If that download fails,
  the page works the forecasts out itself.
- Sand is drawn past both ends of the shore. An animal that's let go there is refused with "An animal
  has to start on the shore", though that's what it looks like.

## The code

site/src/rules has the game, with no vars or views. Start at season.stet, and then read animal.stet,
stands.stet and browsing.stet. gaps.stet is all proof. places.stet and moving.stet have the starting
places, and foresight.stet has the forecasts, which for later waves run in a worker.
site/src/art draws the game. The browser can wipe any canvas, so a picture that's drawn just once
goes through `keep_drawn`. In site/src, play.stet, hand.stet, lens.stet and spotlight.stet hold the
state, and most of the rest are views. Zooming's rules are in touch.stet and art/camera.stet, and
art/grip.stet says which animal a pointer takes.

The page uses Stet's look, icons, dialogs, toasts, tooltips, shortcuts, undo and data table, and
extra/zoomable's rules for a zoom. It leaves out that package's view, which pans with the drags and
arrow keys that plant here. It also leaves out extra/gestures' `Pointers`, which reports a pinch one
small step at a time, so that a slide at either limit would change the scale. A finger on the valley
plants, so the valley is always kept shorter than the screen, to leave room to scroll by.
