# Groves for Long Necks

A sauropod would much rather move its neck than its feet. In this game you plant a prehistoric
valley in arcs and tiers, call the herd, and watch it carve crescents through what you've planted.
It's a web page, drawn on a 2D canvas and written in Stet, whose pages are experimental.

    stet run --watch    # serves the page, and prints its address
    stet test           # runs the tests, which need Node 22.15 or later, and Chromium
    stet prove          # proves the claims

## Playing

Pick a plant, press where an animal could stand, and drag outward to lay an arc. Put ferns in
front, tree ferns behind them and conifers at the back. Firm ground makes a trail, and boulders
make a fence. Dashed lines show where each animal would go first. Then **Call the herd**.

If everyone eats their fill, another animal joins, and the aim is to feed all nine. More mouthfuls
per step earn more seeds. **Replan** takes a season back, so that you can try it another way.
**How to play** has the figures and the keys. The game is kept in your browser, though a reload in
mid-season goes back to that season's planting.

## The rules, and how each is checked

**Each animal picks its next stand by the most reachable food per step walked.**
- Proved: of all the places and facings in range, none gives more food per step than the one that's
  picked, and there's always a pick if any has food. The search for routes never misses a shorter
  walk.
- Only tested: counting the food in a sweep, which is compared with a separate version that
  measures angles; that a route really takes the steps that were counted; and that each animal
  searches from its own place, with the steps that it has left, and then follows its pick.

**A body never crosses a gap narrower than itself.**
- Proved: a body never overlaps a trunk, a boulder, the valley's wall or another body, and a step
  moves it by one patch at most. Any such step between two trunks, boulders or walls goes through
  a gap at least as wide as the body.
- Only tested: that a body does get through a wide gap, and that another animal can stop one up.
  Bodies step from patch to patch, so a gap that's only just wide enough may still be refused.

**A mouthful is eaten only once, even where two necks can reach it.**
- Proved: the mouthfuls on the plants and those in stomachs always add up to what the season began
  with. A bite takes one from a plant that has one, and gives it to one animal.
- Only tested: that an animal does bite what it can reach, and nothing else.

It's also proved that planting costs exactly its price for each patch that it reports as changed,
that no tool works on the shore, and that only Clear works on a tree or a boulder.

Everything else is only tested. That includes trunks blocking the sweep, trampling, regrowth, the
herd's growth, and what the page shows and draws. One test wins the first valley in eight seasons.
The valleys from **New valley** are random, and haven't been played through.

## What the brief left open

- Settling into a stand counts as four steps, so turning on the spot isn't free.
- Tree ferns were added as a middle tier. A neck passes over one only to reach a conifer.
- Planted ferns are ready at once, and trees take a season. A cropped fern is a seedling again.
- A body is a disc. Tails and idle necks don't collide, and animals don't block each other's sweeps.
- An animal counts all the food in reach, even if it's nearly full or another is heading there. It
  picks again if its way is blocked, or if over half of that food goes before it arrives.

## The code

site/src/rules has the game, with no vars or views. Start at season.stet, and then read stands.stet
and browsing.stet. site/src/art draws it. In site/src, play.stet and hand.stet hold the state, and
most of the rest are views.

The page uses Stet's look, icons, dialogs, toasts, tooltips, shortcuts, undo and data table. It
leaves out extra/zoomable, which pans with the drags and arrow keys that plant here. So on a phone
the valley is small, and can't be zoomed.
