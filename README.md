# Groves for Long Necks

This is a game about planting a prehistoric valley for a herd of sauropods. They would much rather
move their necks than their feet, so you plant in arcs and tiers that let them eat the most in the
fewest steps. Each season in which everyone eats their fill, another animal joins. You begin with
three, and the aim is to feed all nine.

The game is a web page, drawn on a 2D canvas and written in Stet, whose pages are experimental. To
start it, you need Stet and Node 22.15 or later. Run this in the project's folder, and open the
address that it prints:

    stet run --watch

## Your first season

A new player always begins in the same valley, with 100 seeds. If you've played before, open the
page in a private window, since **New valley** gives you a random one.

1. Find Pip, the smallest animal on the shore. Its dashed line ends in a rust-red dot just above it,
   which is where it means to stand. The herd's list says that Pip "Sees 11 in 7 steps", so 11
   mouthfuls are in reach there.
2. **Fern** and **Arc** are already picked. Press on the middle of that dot, and drag to the right
   until the hint under the tools says "6 patches for 6 seeds, 3 m out." Let go. You have 94 seeds
   left, and Pip now "Sees 17 in 7 steps".
3. Press **Call the herd**, and watch them feed, or press **Skip**. All three are fed, with 160
   mouthfuls in 92 steps, which earns 129 seeds. But Sedge's row says "14 wasted", because it raced
   Juniper to the old grove and lost.
4. Press **Replan** to take the season back. In Sedge's row, press **2** beside "Wave", so that it
   waits for the others. After a moment, it "Sees 14 in 7 steps".
5. Press **Call the herd** again. The same 160 mouthfuls now take 81 steps, and earn 139 seeds.
6. Press **Next season**. You have 233 seeds, and Willow has joined.

From here, put ferns in front, tree ferns behind them and conifers at the back. Firm ground makes a
trail, and boulders make a fence. **How to play** has each species' figures, and the keys.

## The rules, and which are proved

A line that begins with "Proved" holds for every game. Every other rule here is only tested, which
means that it's been tried on examples. The first three rules are the brief's, from SPEC.md.

The proofs have these limits:
- They cover the game's rules, and not the page. That the page hands your drags to those rules,
  saves the result and shows it rightly is only tested.
- They don't show that the game never hangs or stops with an error. Indexes and sums that couldn't
  be proved safe are checked as it runs.
- They take the game's facts as given: who eats what, what's solid, what counts as bare shore, and
  each size and price.
- Where they speak of a walk or of the food at a stand, they go by the game's own account of which
  steps have room, and of what a neck can reach. Those are tested against real lengths and angles.

### Each animal picks its next stand by the most reachable food per step walked

It counts all the food in reach, even if it has no room for it or another is heading there. Settling
into a stand counts as four steps, so turning on the spot isn't free. It gives up a pick and picks
again when its very next step is blocked, or if over half of that food goes before it arrives. A
hungry animal with no pick looks again once a second, and goes on if a way opens.
- Proved: when an animal picks, no other walk gives more food per step, given the steps that it has
  left, the food that remains and where the others are. One that's in mid-step counts as being at
  that step's end.
- Proved: there's always a pick if such a walk leads to food, and a season doesn't end while a
  hungry animal has one.
- Proved: the picked walk is unbroken, and has room all along when it's picked. An animal that
  settles does so at its pick, in just the steps that it expected. Every meter is counted, even on a
  walk that's given up, and no animal walks past its stamina.
- Only tested: that a walker keeps going, when it gives up a pick, and that a season ends.

### A body never crosses a gap narrower than itself

A body is a disc at the animal's feet, so tails and necks don't collide. The cliffs and the lake
count as rows of boulders. An animal takes up the whole of a step until it has finished it, and one
that's behind waits, which costs no steps. A full animal stays where it finished, even in a gap, so
one that's behind can go hungry.
- Proved: at no point of a step does a body overlap a trunk, a boulder or another body, even one
  that's moving. Whenever it passes between two of those, the gap is at least as wide as it is.
- Proved: a step moves one body by one patch. A step that has room is held up only while some animal
  is in mid-step.
- Only tested: that a body does get through a wide gap. One that's only just wide enough may be
  refused: 2.3 m for a 2 m Diplodocus, and 3.3 m or sometimes more for a 3 m Brachiosaurus. How to
  play gives the gaps that work.

### A mouthful is eaten only once, even where two necks can reach it

Trunks block a neck's sweep, and other animals don't. Tree ferns are a middle tier, which a neck
passes over only to reach a conifer. A cropped fern is a seedling again.
- Proved: from a season's first beat to its last, the mouthfuls on the plants and those in stomachs
  add up to what the valley began with. No plant gains one, no stomach loses one, and nobody eats
  past their appetite.
- Proved: a bite moves one mouthful from one plant to one animal, and changes no other. That plant
  is its food, is in reach of the stand that it settled at, and isn't behind a trunk. A hungry
  animal leaves a stand only once there's nothing left there to bite.
- Proved: a step crushes just the seedlings under the place where it ends, and leaves every other
  patch alone.

### Planting

Pick a tool and drag to lay it. For an arc, press where an animal could stand and drag outward.
Ferns are ready at once, and trees take a season. Firm ground that's cleared becomes soil, even in
the marsh.
- Proved: a stroke costs exactly the tool's price for each patch that it changes, and changes none
  outside its shape. While the seeds last, planting passes over no bare soil in that shape.
- Proved: each tool places what it says. No tool changes the shore, and only Clear works on a tree,
  a seedling or a boulder.
- Only tested: the shape that a drag lays, and what a tool does on ferns, marsh and firm ground.

### The end of a season

A season earns 60 seeds, plus 40 times the mouthfuls divided by the counted steps, rounded down. A
full animal counts the steps that it took, and a hungry one its whole stamina. The panel, the herd's
list and the journal show the steps that were really walked.

**Replan** takes the season back, and **Next season** keeps it. Until you press one, a season with
everyone fed has the herd's list say who joins next, or after a triumph to try it in fewer steps.

A season has its one row in the **Journal** as soon as it's over, and counts toward "You first fed
all nine". Replan or a reload takes that row away again.
- Proved: a season earns at least 60 seeds. If the others eat and walk the same, an animal's going
  hungry never earns more than its being fed. The counted steps are never fewer than those walked,
  and are the same when everyone is fed.
- Proved: the next season's valley is as the herd left it, with each surviving plant made whole and
  nothing else changed. So a trampled seedling doesn't come back. The herd grows by one, up to nine,
  just when everyone has eaten their fill.
- Proved: Next season saves one more row of the journal, and leaves the earlier ones alone. Planting
  and moves change none.
- Only tested: the exact number of seeds, the counted steps when someone goes hungry, a row's
  figures, and when that row shows.

### Moving an animal

To start an animal nearer its food, pick **Move** (key 7) while you're planting, and drag the animal
to another patch of the shore. Move has no shapes, and a drag with any other tool moves nobody.
While it's in hand, each animal has a ring at its feet. While you drag, a faint copy shows where the
animal would stand, in a ring that's red if it can't. If a move is refused, a message says why.

These say which animal is taken:
- Proved: a press that's on any torso takes an animal whose torso is there. Otherwise it takes one
  whose ring it's in, and it takes nobody only if it's on no torso and in no ring.
- Only tested: that those torsos and rings are the ones that are drawn. A torso includes its
  outline, a ring ends at its white line, and necks, tails and name tags don't count.
- The keyboard takes the animal whose body is over the cursor's patch.
- Of two torsos, the one in front is taken. In two rings, or on a patch under two bodies, it's the
  one whose middle is nearer, or else the first in the list.

These say where it goes:
- Proved: a move that's made puts the animal's middle on the patch where it was let go, wherever it
  was held, and leaves the rest of the herd where it was. Letting go on the patch that was pressed
  moves nobody.
- Proved: a move changes nothing in the game but its starting places, so it costs no seeds. One
  that's refused changes nothing at all.
- Proved: a season begins with each animal at its saved place, with no steps taken. Planting and
  Next season change no place.
- Proved: moves, planting and seasons always leave all nine with places that are wholly on bare
  shore, and clear of each other. That includes those who are yet to join. A save is checked for
  this whenever it's opened.
- Proved: dragging an animal to a new patch, other than the one that was pressed, is refused only if
  there'd then be no such places for all nine, without moving someone else in the herd.
- A newcomer joins at its usual place. If that's taken, or would shut out a later newcomer, it has
  the nearest one that will do.
- Only tested: that you see those places while you plant, that a new valley has room at the usual
  places, and that a good save is accepted.

### Waves and forecasts

Animals that set out together race for the same grove. To hold some back, give each one wave 1, 2 or
3 in the herd's list while you're planting, which is free. Later waves are "Waiting", and their
bodies are in the way like any others.

The next wave that has anyone in it sets out by itself, once every animal that's out is full or has
looked again and found no pick. So it can start up to a second after the last mouthful, and it finds
the valley as they left it. **Skip** goes to the end of the last wave. While the herd is out in more
than one wave, the panel names the one that's out.

While you're planting, "Sees … in … steps" and a dashed line are an animal's forecast, or else it
says "Nothing in range". A later wave's lines are dotted. Its forecasts come a moment late, and
until then they say "Thinking" and have no lines.
- Proved: until its wave sets out, an animal stays at its starting place, with no steps and no
  mouthfuls. The lowest wave goes first, and the rest follow in order. None sets out while a hungry
  animal that's already out could walk to food in the steps that it has left, and the season doesn't
  end while anyone is waiting.
- Proved: everyone keeps their wave into the next season, and a newcomer is in wave 1.
- Proved: unless it's still "Thinking", a forecast is the pick that the animal makes when its wave
  sets out. That includes its way there, and finding nothing. A forecast for another valley, other
  waves or other starting places is never given.
- Only tested: that the next wave does set out, and that "Thinking" ends.

### Seeing whom to hold back

Once the herd is called, an animal's row gives its wasted steps, as in "14 wasted". When the season
is over, a hungry animal's row says "Out of steps", or else "No way to food".
- Proved: an animal's wasted steps grow only when it gives up a pick, and then by all the steps that
  it has taken since it made that pick.
- A pick that's blocked counts as given up, even if the animal then picks the same stand by another
  way.
- Proved: a hungry animal is "Out of steps" just when some walk, of any length, would take it from
  where it ended to a stand with food for it, past the other bodies where they ended.

Pressing a name picks that animal out, in any phase, and pressing it again shows everyone. The
others fade, and the valley shows only its lines, footprints, crescents and crosses. Its crosses are
drawn over everything, so that they can be counted. The choice lasts through Replan and Next season,
and New valley clears it. It isn't saved or undone.

### The red flag, Undo and saving

- A red flag marks the center of the last arc. An arc that's begun on it or a patch away snaps to
  it, so that tiers line up. The flag lasts through Replan and Next season, but not a reload or New
  valley.
- Undo goes back 200 changes. A stroke, a move and a change of wave each count as one.
- Undoing an arc puts the flag back where it was before, or takes it away if there was none, and
  Redo brings it back to that arc's center. Undoing or redoing anything else leaves it alone.
- The game is kept in your browser, though a reload in mid-season goes back to that season's
  planting.
- Starting places and waves are saved with it, and last through Replan. In a new valley, or an older
  save that lacks them, everyone is at their usual place and in wave 1.
- If a saved game can't be read, the page says so and starts again. The old text is put aside in the
  browser's storage, as `valley.unread`.

### Touch and zoom

On a touch screen, one finger plants, or scrolls the page while the herd is out. The valley is
always kept shorter than the screen, to leave room to scroll by. Two fingers zoom it and slide it.
Touch is tested in Chromium, and not on a real phone.
- Proved: a touch on the valley counts as a pinch just from when its second finger lands until its
  last one lifts. A pinch leaves the zoom between one and four times.
- A second finger drops the drag that's under way, even if it lands beside the valley. Nothing is
  planted, cleared, moved or complained of until all fingers have lifted and a new drag begins.
- The valley always fills its frame. The place between the fingers stays there, until an edge of the
  picture reaches the frame's.
- Zooming works in every phase, and the view is kept from one to the next. It isn't saved, and Undo
  leaves it alone. **Whole valley** and **New valley** bring it all back.
- When it's zoomed in, the view follows the keyboard's cursor, and a line, a brush or a move that's
  dragged off the frame stops at the edge. An arc can still reach out of sight.
- Proved: the sums for where you press and for where things are drawn agree, to a millionth of a
  meter, anywhere in the frame.
- Only tested: that the canvas draws by those sums, and that the nearest patch is the one planted.
  So at any zoom you plant on the patch that's under your finger, unless an arc snaps to the flag.

### The picture

- An animal that's picked out is drawn in front of the rest. Otherwise the further south is in
  front, or else the first in the list. Crescents and dashed arcs stop at the foot of the cliffs.
- Name tags keep clear of each other. One that's close to another animal, or has been pushed aside,
  has a line to its own. A tag moves up to about 5.5 m to keep lines from running under the wrong
  tag, or crossing.
- If the browser's graphics are reset, everything is drawn again as soon as they're back. The game,
  the zoom, Undo and a season that's under way are kept. The scripts in test/ try that by crashing
  Chromium's GPU process in each phase.

## Known limits

- On a tablet, the herd's list is short. At 1024 by 768, a new game shows only Pip until you scroll
  inside the list. It's as short at 1024 by 1366, where there's room to spare.
- "Thinking" lasts for as long as the download of the worker's script hangs. If that download fails,
  the page works the forecasts out itself.
- Sand is drawn past both ends of the shore. An animal that's let go there is refused with "An
  animal has to start on the shore", though that's what it looks like.
- One test wins the first valley within eight seasons. The valleys from **New valley** are random,
  and no test shows that they can be won.

## The code

    stet test           # runs the tests, which need Chromium
    stet test --scripts # also resets Chromium's graphics under the built page, which needs Python 3
    stet prove          # proves the claims

**site/src/rules** has the game, with no vars or views. Start at season.stet, and then read
animal.stet, stands.stet and browsing.stet. gaps.stet is all proof. planting.stet has the tools and
their strokes, places.stet and moving.stet have the starting places, and foresight.stet has the
forecasts, which for later waves run in a worker.

**site/src** has the page.
- play.stet holds the game, the flag and Undo. lens.stet holds the zoom, by the rules in touch.stet
  and art/camera.stet, and spotlight.stet holds the animal that's picked out.
- hand.stet holds the `Mode` that's picked in the toolbar, and the `Drag` that's under way, which
  either lays something or carries an animal. valley_view.stet gives it the pointer's events, and
  keys.stet the keyboard's.
- stage.stet holds the herd's poses, and describes each frame as a `Scene`. Most of the rest are
  views.

**site/src/art** draws the game. picture.stet draws a scene, one layer after another. grip.stet says
which animal a pointer takes, and tags.stet lays out the name tags. The browser can wipe any canvas,
so a picture that's drawn just once goes through `keep_drawn`.

**The tests** are in the .tests files beside the code, and app.tests plays the first season above.
They share the steps in driving.tests and the games in rules/scenes.tests. Their own measurements,
such as `food_by_protractor` and their figures for the frame, are kept apart from the code that they
check, as spec functions are, so that one slip can't change both.

The page uses Stet's look, icons, dialogs, toasts, tooltips, shortcuts, undo and data table, and
extra/zoomable's rules for a zoom. It leaves out that package's view, which pans with the drags and
arrow keys that plant here. It also leaves out extra/gestures' `Pointers`, which reports a pinch one
small step at a time, so that a slide at either limit would change the scale.
