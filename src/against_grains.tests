// Follows plans with round and concave sheets, punches, snips and trims, and checks grains of each.
import random
import ./creases { Crease }
import ./facet { Facet, table_corners }
import ./geometry { Point, distance, point, polar }
import ./lesson { Lesson }
import ./rounding/cuts
import ./testing/grains { Event, Mirror, Region, trace_grain }
import ./testing/helpers { is_same_place, typed }
import ./testing/plans { follow }
import ./tile

// A fold that was made, and may since have been opened.
data Pressing { earlier: List<Event>, mirror: Mirror, is_over: Bool }

fn Pressing.moves(self, home: Point) -> Bool { @mirror.depth(trace_grain(home, @earlier).at) > 0.0 }

fn Pressing.kind_at(self, home: Point) -> Str {
  if trace_grain(home, @earlier).is_face_up == @is_over { "valley" } else { "mountain" }
}

// `events` leaves out the folds that have been opened.
data Story { text: Text, sheet: Region, events: List<Event> = [], pressings: List<Pressing> = [] }

fn Story.is_paper(self, home: Point) -> Bool {
  @sheet.has(home) and not trace_grain(home, @events).is_cut
}

fn is_kept(stack: [Facet], home: Point) -> Bool { stack.any(facet => facet.shape.contains(home)) }

fn anywhere(edit rng: random.Rng) -> Point { point(rng.float() - 0.5, rng.float() - 0.5) * 200.0 }

// Where a test changes its answer between two points, the first of which passes it.
fn boundary(from: Point, to: Point, passes: fn(Point) -> Bool) -> Point {
  var inside = from, outside = to
  for _ in 0..36 {
    middle = inside.mix(outside, 0.5)
    if passes(middle) { inside = middle } else { outside = middle }
  }

  outside
}

// Each layer at the grain's place is a grain that the model puts there, in that order.
fn Story.check_pile(self, stack: [Facet], home: Point) {
  place = trace_grain(home, @events).at
  pile = stack.filter(facet => facet.on_table().contains(place))
  homes = pile.map(facet => facet.placement.inverse().apply(place))
  expect homes.count(other => is_same_place(other, home)) == 1

  found = homes.map(other => trace_grain(other, @events))
  for i, grain in found {
    expect @is_paper(homes[i]) and is_same_place(grain.at, place)
    expect grain.is_face_up == (pile[i].face == :front)
    expect i == 0 or found[i - 1].height < grain.height
  }
}

// Uncut paper may have come loose, but what's kept only ends at a cut or at the sheet's edge.
fn Story.check_edge(self, stack: [Facet], kept: Point, gone: Point) {
  edge = boundary(kept, gone, home => is_kept(stack, home))
  step = (gone - kept).normalize_or_zero() * 0.001
  expect @is_paper(edge - step) and not @is_paper(edge + step)
}

fn Story.check_creases(self, stack: [Facet], creases: [Crease], homes: [Point]) {
  for crease in creases {
    middle = crease.along.from.mix(crease.along.to, 0.47)
    aside = crease.along.line().normal * 0.00001
    made = @pressings.filter(one => one.moves(middle + aside) != one.moves(middle - aside))
    expect made.map(one => one.kind_at(middle + aside)) == [crease.kind.name]
    expect @is_paper(middle)
  }

  for pressing in @pressings {
    for pair in homes.chunks(2)
        .filter(two => pressing.moves(two[0]) and not pressing.moves(two[1])) {
      at = boundary(pair[0], pair[1], home => pressing.moves(home))
      expect is_kept(stack, at) == creases.any(crease => {
        along = crease.along
        along.line().touches(at) and 0.0 <= along.progress(at) <= along.length()
      })
    }
  }
}

fn Story.check(self, done: Lesson, homes: [Point]) {
  stack = done.last_stack()
  pieces = stack + done.paper.scraps
  for home in homes {
    expect pieces.count(piece => piece.shape.contains(home)) == if @sheet.has(home) { 1 } else { 0 }
    if is_kept(stack, home) { @check_pile(stack, home) }
  }

  for pair in homes.chunks(2).filter(two => is_kept(stack, two[0]) and not is_kept(stack, two[1])) {
    @check_edge(stack, pair[0], pair[1])
  }

  :opened(_, creases) = done.ending else panic("a refused step is left out")
  @check_creases(stack, creases, homes)
}

// A step is only refused if it would take every grain or none.
fn Story.check_refusal(self, stack: [Facet], homes: [Point]) {
  taken: Region = match @events[@events.size - 1] {
    :fold(mirror, _) => :beyond(mirror)
    :cut(region) => region
    :flip(_) => panic("a flip is never refused")
  }

  earlier = @events[..@events.size - 1]
  kept = homes.filter(home => is_kept(stack, home))
  expect Set.of(kept.map(home => taken.has(trace_grain(home, earlier).at))).size <= 1
}

fn Story.add(edit self, line: Str, event: Event) {
  if event is :fold(mirror, is_over) {
    @pressings.push(Pressing { earlier: @events, mirror, is_over })
  }

  @text += "\n{line}"
  @events.push(event)
}

// Adds a step, aimed near the stack's corners. It may add none.
fn Story.add_random(edit self, edit rng: random.Rng, stack: [Facet]) {
  corners = table_corners(stack)
  spots = List.filled_by(5, _ => {
    (one, other) = (corners[rng.below(corners.size)], corners[rng.below(corners.size)])
    one.mix(other, rng.float()) + anywhere(edit rng) * 0.1
  })

  mirror = Mirror { through: spots[0], across: polar(1.0, 360.0 * rng.float()) }
  beyond = typed(mirror.through + mirror.across * 9.0)
  along = "{beyond} along {typed(spots[0])} {typed(spots[0] + mirror.across.perpendicular())}"

  // This model doesn't settle a line on a corner, as the program would.
  if corners.any(corner => mirror.depth(corner).abs() <= 0.051) { return }

  match rng.below(12) {
    0 | 1 => @add("fold {along}", :fold(mirror, true))
    2 | 3 => @add("fold {along} behind", :fold(mirror, false))
    4 | 5 => @add("fold {beyond} to {typed(spots[0] - mirror.across * 9.0)}", :fold(mirror, true))
    6 => @add("trim {along}", :cut(:beyond(mirror)))
    7 => {
      // Nor does it lay a cut on an edge, so it's given the program's, which has to be that near.
      laid = cuts.snap_cut(spots, stack)
      expect spots.all(spot => laid.any(at => distance(at, spot) <= 0.05))
      expect laid.all(at => tile.sides(spots).any(side => distance(side.nearest(at), at) <= 0.05))
      @add("snip {spots.map(typed).join(" ")}", :cut(:polygon(laid)))
    }
    8 | 9 => {
      diameter = 2.0 + 50.0 * rng.float()
      @add("punch {typed(spots[0])} {diameter}", :cut(:disc(spots[0], diameter)))
    }
    10 => {
      xs = corners.map(corner => corner.x).sorted_by(x => x)
      middle = point((xs[0] + xs[xs.size - 1]) / 2.0, 0.0)
      @add("flip", :flip(Mirror { through: middle, across: point(1.0, 0.0) }))
    }
    else => {
      // After a cut, it can't tell whether a fold still has a flap to open.
      latest = @events.find_last_where(event => event is not :flip(_)) else return
      if @events[latest] is :fold(_, _) {
        _ = @events.remove(latest)
        @text += "\nunfold"
      }
    }
  }
}

fn random_sheet(edit rng: random.Rng) -> Story {
  if rng.below(2) == 0 {
    return Story { text: "sheet circle 190", sheet: :disc(point(0.0, 0.0), 190.0) }
  }

  star = List.filled_by(9, i => polar(20.0 + 80.0 * rng.float(), 40.0 * F64(i)))
  Story { text: "sheet polygon {star.map(typed).join(" ")}", sheet: :polygon(star) }
}

// Returns the plan, without the steps that were refused.
fn compare(seed: Int) -> Text {
  var rng = random.new(u64(seed)), story = random_sheet(edit rng)
  var stack = copy follow(story.text).last_stack()
  for _ in 0..9 {
    var longer = copy story
    longer.add_random(edit rng, stack)
    done = follow(longer.text)
    homes = List.filled_by(40, _ => anywhere(edit rng))
    if done.ending is :refused(_, _, _) {
      longer.check_refusal(stack, homes)
    } else {
      longer.check(done, homes)
      (story, stack) = (longer, copy done.last_stack())
    }
  }

  story.text
}

test "grains of round and concave sheets go where the model takes them, through every kind of cut" {
  set_time_limit(120s)
  plans = List.filled_by(60, compare).join("\n")
  for word in ["circle", "polygon", " to ", "behind", "unfold", "flip", "trim", "snip", "punch"] {
    expect plans.count(word) >= 10
  }
}
