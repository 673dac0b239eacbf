// The sheet as it lies on the table, and all that has been cut from it.
import ./closed_folds { ClosedFold }
import ./facet { Division, Facet, is_parted, lies, separate, total_share, whole_sheet }
import ./geometry { Bounds, Line, Point, tolerance }
import ./rounding/slivers
import ./shape { Shape }
import ./swing { Direction, Swing }

pub type Paper {
  // From the bottom up. The order only matters between facets that overlap.
  pub readonly facets: List<Facet>,
  pub readonly scraps: List<Facet> = [],
  closed_folds: List<ClosedFold> = [],
}
  claim total_share(@facets) + total_share(@scraps) == whole_sheet

pub fn Paper.new(sheet: Shape) -> Paper {
  Paper { facets: [Facet { shape: sheet, share: whole_sheet }] }
}

// Swings the part that leaves each facet, which has to be beyond the axis. From then on the
// fold goes by `step`, which is the number of the step that makes it.
pub fn Paper.fold(
  edit self,
  step: Int,
  axis: Line,
  direction: Direction,
  divisions: [Division],
) -> Swing {
  claim identical(@facets, result.landed())
  claim identical(result.axis, axis) and result.direction == direction
  claim is_parted(old @facets, divisions, result.still, result.flap)

  parts = separate(@facets, divisions)
  flap = parts.leaving.map(facet => facet.moved_by(step))
  motion = Swing { axis, direction, still: parts.staying, flap }
  @facets = motion.landed()
  @closed_folds =
    closed_folds.pass_over_opened(closed_folds.add_or_cancel(@closed_folds, step, motion), @facets)
  motion
}

// The step that `unfold` would undo. That's a fold, or else one that opened a fold out of turn.
pub fn Paper.latest_closed(self) -> Int? { @closed_folds.last()?.step }

// Opens the latest fold that's still closed. Nothing can be in its way, since every later fold is
// open again, and an earlier one only counts as open if it leaves the way clear.
pub fn Paper.unfold(edit self) -> Swing? {
  claim if result is some(motion) { identical(@facets, motion.landed()) }

  // The facets that the fold moved swing back, and both they and the rest are in the stack's order.
  claim match (old @closed_folds).last() {
    none => result is none and identical(self, old self)
    some(closed) => result is some(motion)
      and identical(motion.flap, (old @facets).filter(facet => facet.folds.has(closed.step)))
      and identical(motion.still, (old @facets).filter(facet => not facet.folds.has(closed.step)))
      and identical(motion.axis, closed.axis)
      and motion.direction == closed.direction
  }

  motion = (try @closed_folds.pop()).opening(@facets)
  @facets = motion.landed()
  motion
}

// Opens the fold that the step `made_by` made, and no other. It's none if that one isn't closed.
// `step` is this step's own number, in case it has to be taken back.
pub fn Paper.open(edit self, step: Int, made_by: Int) -> Swing? {
  claim if fails { identical(self, old self) }

  // Just the facets that the fold moved swing back, and the rest stay as they are.
  claim if succeeds {
    stack = (old self).facets
    match result {
      none => identical(self, old self)
      some(motion) => identical(@facets, motion.landed())
        and identical(lies(motion.flap), lies(stack.filter(facet => facet.folds.has(made_by))))
        and identical(motion.still, stack.filter(facet => not facet.folds.has(made_by)))
    }
  }

  if @latest_closed() == made_by { return @unfold() }

  back = (try closed_folds.out_of_turn(@closed_folds, made_by, @facets)).opening(@facets)
  prove total_share(back.still) + total_share(back.flap) == total_share(@facets)
  motion = Swing { ..back, flap: back.flap.map(facet => facet.moved_by(step)) }
  prove total_share(motion.still) + total_share(motion.flap) == total_share(@facets)
  @facets = motion.landed()
  @closed_folds.push(ClosedFold { ..ClosedFold.undoing(motion, step), opens: made_by })
  @closed_folds = closed_folds.pass_over_opened(@closed_folds, @facets)
  motion
}

// On the latest closed fold, `open` is never refused, and does exactly what `unfold` does.
pub fn opens_latest_as_unfold(paper: Paper, step: Int) -> ProofOnly<Bool> {
  claim succeeds and result

  latest = paper.latest_closed() else return proof_only(true)
  var opened = paper, unfolded = paper
  (one, other) = (opened.open(step, latest), unfolded.unfold())
  proof_only(one is not none and identical(one, other) and identical(opened, unfolded))
}

// Turns the whole stack over.
pub fn Paper.flip(edit self, axis: Line) -> Swing {
  claim identical(@facets, result.landed())
  claim identical(result.flap, old @facets) and result.still.is_empty()

  motion = Swing { axis, direction: :over, still: [], flap: @facets }
  @facets = motion.landed()
  @closed_folds = @closed_folds.map(closed => closed.turned_over(axis))
  motion
}

// The part of the table that scissors clear, through every layer.
pub type Cut = inside(List<Point>) | beyond(Line)

// Whether these are what stays of the stack, when it's divided in some way.
spec fn remains_of(left: [Facet], stack: [Facet]) -> Bool {
  any divisions: List<Division> {
    any taken: List<Facet> { is_parted(stack, divisions, left, taken) }
  }
}

// The scraps from one cut, each list from the bottom up. If the sheet falls apart, all but its
// largest piece is loose. `is_loose` is for each layer that the scissors left, whether kept or not.
pub data Snip { cut_out: List<Facet>, loose: List<Facet>, is_loose: List<Bool> }

pub fn Snip.scraps(self) -> List<Facet> { @cut_out + @loose }

// Deals out one item for each kept facet and one for each loose one, as those lay in the stack.
pub fn Snip.in_stack_order<T: Copy>(self, kept: [T], loose: [T]) -> List<T> {
  var dealt = List<T>(), loose_dealt = 0
  for i, is_loose in @is_loose {
    dealt.push(if is_loose { loose[loose_dealt] } else { kept[i - loose_dealt] })
    loose_dealt += Int(is_loose)
  }

  dealt
}

pub fn Paper.snip(edit self, cut: Cut) -> Snip {
  claim total_share(@facets) + total_share(result.cut_out) + total_share(result.loose)
    == total_share(old @facets)

  // Neither the cut nor shaking out the loose pieces moves, turns or reorders what's left.
  claim any uncut: List<Facet> {
    remains_of(uncut, old @facets) and remains_of(@facets, uncut)
  }

  snipped = separate(@facets, cut.divide(@facets))
  divisions = keep_largest_piece(snipped.staying)
  shaken = separate(snipped.staying, divisions)

  // A fold whose whole flap has been cut off has nothing left to open.
  @closed_folds.retain(closed => shaken.staying.any(facet => facet.folds.has(closed.step)))
  @facets = shaken.staying
  @closed_folds = closed_folds.pass_over_opened(@closed_folds, @facets)
  @scraps += snipped.leaving + shaken.leaving
  is_loose = divisions.map(division => division.stays.is_empty())
  Snip { cut_out: snipped.leaving, loose: shaken.leaving, is_loose }
}

fn Cut.divide(self, stack: [Facet]) -> List<Division> {
  match self {
    :inside(polygon) => stack.map(facet => {
      to_sheet = facet.placement.inverse()
      (stays, leaves) = facet.shape.cut(polygon.map(corner => to_sheet.apply(corner)))
      Division { stays, leaves }
    })
    :beyond(line) => slivers.divide(stack, line, List.filled(stack.size, true))
  }
}

fn keep_largest_piece(facets: [Facet]) -> List<Division> {
  pieces = shape.connected_groups(facets.map(facet => facet.shape))
  var divisions = facets.map(facet => Division { stays: Shape {}, leaves: facet.shape })
  if piece_to_keep(pieces, facets) is some(largest) {
    for i in largest {
      divisions[i] = Division { stays: facets[i].shape, leaves: Shape {} }
    }
  }

  divisions
}

// Pieces whose shares differ by no more than this are equally large.
const negligible_share = whole_sheet / 1_000_000

// Each piece is a list of positions in `facets`. A tie goes by where the pieces are in the sheet,
// and never by their order, which an opened crease can change.
fn piece_to_keep(pieces: [List<Int>], facets: [Facet]) -> List<Int>? {
  most = try pieces.map(piece => piece.sum(i => facets[i].share)).max()
  largest = pieces.filter(piece => piece.sum(i => facets[i].share) >= most - negligible_share)
  if largest.size == 1 { return largest[0] }

  var tied = largest.map(piece => {
    region = Shape { tiles: piece.flat_map(i => facets[i].shape.tiles) }
    (reach, center) = (Bounds.around(region.corners()).low, region.center_of_area())
    (piece, [reach.x, reach.y, center.x, center.y])
  })

  for rank in 0..4 {
    least = try tied.map(((_, places)) => places[rank]).min_by(place => place)
    tied.retain(((_, places)) => places[rank] <= least + tolerance)
  }

  tied[0].0
}
