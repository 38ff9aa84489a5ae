// What the player can place, and the shapes that a drag makes.
import ./hex { Facing, Spot, facing_along, offsets_within }
import ./point { center_of }
import ./sweep { arc }
import ./valley { Cover, Patch, whole }

pub table Tool | cost: Size {
  fern         | 1
  tree_fern    | 2
  conifer      | 3
  boulder      | 1
  firm_ground  | 1
  clear        | 0
}

// What a patch becomes, or none if the tool can't change it.
pub fn Tool.applied_to(self, patch: Patch) -> Patch? {
  // The herd starts on the shore, so nothing may be put in its way there.
  claim if patch.ground == :shore { result is none }

  // A careless stroke never destroys a tree, a seedling or a boulder.
  claim if (patch.cover.is_solid() or patch.cover is :seedling(_)) and self != :clear {
    result is none
  }

  // Bare soil takes anything, and the player gets what they paid for.
  claim if patch == Patch { ground: :soil } and self != :clear { result is not none }
  claim if result is some(after) {
    match self {
      :fern => after.cover is :grown(:fern, 1)
      :tree_fern => after.cover is :seedling(:tree_fern)
      :conifer => after.cover is :seedling(:conifer)
      :boulder => after.cover is :boulder
      :firm_ground => after.ground == :firm
      :clear => after.cover is :nothing
    }
  }

  if patch.ground == :shore { return none }
  is_free = patch.cover is :nothing | :grown(:fern, _)
  if not is_free and self != :clear { return none }
  changed = match self {
    :fern => try sown(patch, whole(:fern))
    :tree_fern => try sown(patch, :seedling(:tree_fern))
    :conifer => try sown(patch, :seedling(:conifer))
    :boulder => Patch { ..patch, cover: :boulder }
    :firm_ground => Patch { ground: :firm }
    :clear => cleared(patch)
  }

  if changed == patch { none } else { changed }
}

fn sown(patch: Patch, cover: Cover) -> Patch? {
  if patch.ground == :soil { Patch { ..patch, cover } } else { none }
}

fn cleared(patch: Patch) -> Patch {
  if patch == Patch { ground: :firm } {
    Patch { ground: :soil }
  } else {
    Patch { ground: patch.ground }
  }
}

pub type Shape = arc | line | brush

// No neck reaches nearer or further than these.
const tightest_arc = 2
const widest_arc = 7

// The shape that a drag lays. `spots` has each patch that it covers, once.
pub type Stroke {
  pub readonly shape: Shape,
  pub readonly from: Spot,
  pub readonly to: Spot,
  pub readonly spots: List<Spot> = [],
}

pub fn Stroke.new(shape: Shape, at: Spot) -> Stroke {
  var stroke = Stroke { shape, from: at, to: at }
  stroke.drag_to(at)
  stroke
}

pub fn Stroke.drag_to(edit self, to: Spot) {
  previous = replace(edit @to, to)
  match @shape {
    :arc if @radius() < tightest_arc => @spots = []
    :arc => @spots = arc(@facing(), @radius(), @radius()).map(offset => @from.plus(offset))
    :line => @spots = line(@from, to)
    :brush => for center in line(previous, to) { @dab(center) }
  }
}

pub fn Stroke.facing(self) -> Facing { facing_along(@to.minus(@from)) }

pub fn Stroke.radius(self) -> Int {
  center_of(@from).distance_to(center_of(@to)).round().to_int_clamped(0, widest_arc)
}

fn Stroke.dab(edit self, center: Spot) {
  for offset in offsets_within(1) {
    if not @spots.has(center.plus(offset)) { @spots.push(center.plus(offset)) }
  }
}

fn line(from: Spot, to: Spot) -> List<Spot> {
  if from == to { return [from] }
  Spot { q, r } = to.minus(from)
  moves = max(max(q.abs(), r.abs()), (q + r).abs())
  List.filled_by(
    moves + 1,
    move => center_of(from).toward(center_of(to), F64(move) / F64(moves)).nearest_spot(),
  )
}
