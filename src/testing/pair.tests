// Takes the same steps with the program's paper and the model's, and compares them after each.
import random
import ../creases { Crease }
import ../facet { Facet, whole_sheet }
import ../fingers { End, Grip }
import ../fold { Fold }
import ../geometry { Line, Point, Segment, polar }
import ../paper { Cut, Paper }
import ../refusal { Refusal }
import ../shape { Shape }
import ../swing { Direction, Swing }
import ./helpers { at, is_near, is_same_place }
import ./model { Edge, Model, Outcome, Rule, Spot, Tear, center, is_inside }

pub type Heading = Int where 0 <= it < 8
pub type Few = Int where 1 <= it <= 4
pub type Pinch = everything | layers(End, Few) | flap(End)

// `rules_back` counts the rules from the pile to the fold line.
pub data Attempt { pile: u8, heading: Heading, rules_back: Few, pinch: Pinch, direction: Direction }

// As a plan has it.
pub fn Attempt.grip(self) -> Text {
  match @pinch {
    :everything => ""
    :layers(end, count) => "{end.name} {count} at"
    :flap(end) => "{end.name} flap at"
  }
}

pub type Move =
  | fold(Attempt)
  | unfold
  | flip(Heading)
  | snip(pile: u8)
  | stamp(pile: u8, Stencil, Heading)
  | trim(pile: u8, Heading)

pub type Sheet = square | corner | cross | arch | arrow

pub fn Sheet.outline(self) -> List<Spot> {
  match self {
    :square => [(-12, -12), (12, -12), (12, 12), (-12, 12)]
    :corner => [(-12, -12), (-12, 12), (0, 12), (0, 0), (12, 0), (12, -12)]
    :cross => [
      (-6, -12),
      (6, -12),
      (6, -6),
      (12, -6),
      (12, 6),
      (6, 6),
      (6, 12),
      (-6, 12),
      (-6, 6),
      (-12, 6),
      (-12, -6),
      (-6, -6),
    ]
    :arch => [(-12, -12), (-6, -12), (-6, 6), (0, 6), (0, -12), (12, -12), (12, 12), (-12, 12)]
    :arrow => [(-12, -12), (0, -12), (12, 0), (0, 12), (-12, 12), (0, 0)]
  }
}

// Cuts that are concave, cross themselves or run right across the paper.
pub type Stencil = notch | hook | bow_tie | slot

fn Stencil.outline(self) -> List<Spot> {
  match self {
    :notch => [(0, 0), (6, 0), (3, 3), (6, 6), (0, 6)]
    :hook => [(0, 0), (12, 0), (12, 6), (6, 6), (6, 12), (0, 12)]
    :bow_tie => [(0, 0), (6, 6), (6, 0), (0, 6)]
    :slot => [(-18, -18), (18, 18), (18, 12), (-12, -18)]
  }
}

const headings = [(1, 0), (1, 1), (0, 1), (-1, 1), (-1, 0), (-1, -1), (0, -1), (1, -1)]

// How a fold ended, and whether its flap had caught a layer that it wasn't joined to.
pub data Verdict { outcome: Outcome, has_caught: Bool, refusal: Refusal? }

// A fold that the model can undo, with its hinge as it was before. If the hinge is cut off, undoing
// it turns the paper over about `rule`. That's left to the program once a fold is opened out of
// turn. An `open step` that has to be taken back is one too, and `opens` is the number that it
// gave.
pub data Closed { step: Int, moving: Set<Int>, hinge: List<Edge>, rule: Rule?, opens: Int? = none }

// The program's sheet lies at a slant, so that its coordinates are inexact.
pub data Pair {
  sheet: Sheet,
  slant: Point,
  real: Paper,
  model: Model,
  swings: List<Swing> = [],
  closed: List<Closed> = [],
  opened_early: Int = 0,  // how many folds were opened by hand while a later one was closed
  steps: Int = 0,
  folds: Map<Int, List<Edge>> = Map(),  // each fold's hinge as it left it, by the step's number
}

pub fn Pair.new(sheet: Sheet, degrees: u8) -> Pair {
  slant = polar(1.0, F64(degrees))
  corners = sheet.outline().map(((x, y)) => at(x, y).rotate(slant))
  Pair { sheet, slant, real: Paper(Shape.inside(corners)), model: Model(sheet.outline()) }
}

pub fn Pair.point(self, spot: Spot) -> Point { at(spot.0, spot.1).rotate(@slant) }

pub fn Pair.line(self, rule: Rule) -> Line {
  normal = @point((rule.a, rule.b))
  Line { normal: normal / normal.length(), offset: F64(rule.c) / normal.length() }
}

pub fn Pair.spot(self, pile: u8) -> Spot { @model.piles.keys()[Int(pile) % @model.piles.size] }

// The first rule back from the pile is the one that it's just beyond.
pub fn Pair.rule(self, pile: u8, heading: Heading, rules_back: Int) -> Rule {
  (spot, (a, b)) = (@spot(pile), headings[heading])
  Rule { a, b, c: ((a * spot.0 + b * spot.1).floor_div(6) + 1 - rules_back) * 6 }
}

fn Pair.fold(edit self, attempt: Attempt) -> Verdict {
  spot = @spot(attempt.pile)
  rule = @rule(attempt.pile, attempt.heading, attempt.rules_back)

  var pile = @model.pile(spot)
  if attempt.pinch is :layers(:top, _) | :flap(:top) { pile.reverse() }
  var grip = Grip.everything, lifted = @model.beyond(rule), pinned = List<Int>()
  if attempt.pinch is :flap(end) {
    grip = :flap(end)
    lifted = [pile[0]]
  } else if attempt.pinch is :layers(end, count) {
    grip = :layers(end, count)
    lifted = copy pile.first_items(count)
    pinned = copy pile[lifted.size..]
  }

  is_over = attempt.direction == :over
  moving = @model.carried(rule, lifted, pinned)
  is_too_thin = attempt.pinch is :layers(_, wanted) and wanted > pile.size
  expected = if is_too_thin { Outcome.too_thin } else { @model.judge(moving, pinned, is_over) }
  request = Fold { axis: @line(rule), from: @point(spot), grip, direction: attempt.direction }
  refusal = @try_fold(request)
  expect outcome_of(refusal) == expected
  if refusal is some(:blocked(shown)) {
    @compare_layers(shown, @model.covers(rule, moving, is_over))
  } else if refusal is some(:would_tear(shown, rips)) {
    @compare_tear(shown, rips, @model.tear(rule, lifted, pinned))
  } else if refusal is some(:too_few_layers(found)) {
    expect found == pile.size
  }

  has_caught = moving != @model.dragged(rule, lifted)
  if expected is :done {
    made = Closed { step: @steps, moving, hinge: @model.hinge(moving), rule }
    @model.turn(rule, moving, is_over)
    @remember(made, rule)
    @forget_opened()
    @folds[@steps] = @model.hinge(moving)
  }

  Verdict { outcome: expected, has_caught, refusal }
}

// A fold opens a closed one if it puts just that one's hinge back as it was, and the rest can still
// be opened.
fn Pair.remember(edit self, take made: Closed, rule: Rule) {
  for i in reverse 0..@closed.size {
    if @closed[i].opens is not none { continue }

    others = @closed[..i] + @closed[i + 1..]
    if @closed[i].hinge != @model.hinge(made.moving) or not can_open(@model, others) { continue }

    if i < others.size {
      @closed = others.map(closed => Closed { ..closed, rule: none })
      @opened_early += 1
    } else {
      is_turned_over = not made.moving.has_any(@closed[i].moving)
      @closed = others
      if is_turned_over { @turn_closed(rule) }
    }

    return
  }

  @closed.push(made)
}

fn can_open(start: Model, folds: [Closed]) -> Bool {
  var paper = copy start
  for closed in reverse folds {
    if closed.hinge.is_empty() { continue }
    paper = paper.restored(closed.moving, closed.hinge) else return false
  }

  true
}

fn Pair.try_fold(edit self, request: Fold) -> Refusal? {
  @swings.push(request.make(edit @real, @steps) catch refusal { return refusal })
  none
}

fn outcome_of(refusal: Refusal?) -> Outcome {
  reason = refusal else return :done
  match reason {
    :would_tear(_, _) => :tears
    :blocked(_) => :blocked
    :line_misses => :misses
    :too_few_layers(_) => :too_thin
    else => panic("a fold is never refused for that")
  }
}

// Each shape covers just the piles that one of the layers is in.
fn Pair.compare_layers(self, shown: [Shape], layers: [Set<Int>]) {
  spots = @model.piles.keys()
  expect shown.map(shape => spots.filter(spot => shape.contains(@point(spot)))).sorted()
    == layers
      .map(layer => spots.filter(spot => @model.pile(spot).any(id => layer.has(id))))
      .sorted()
}

// The rips are as long in all, and as many of them run along each edge.
fn Pair.compare_tear(self, shown: [Shape], rips: [Segment], expected: Tear) {
  @compare_layers(shown, expected.layers)

  edges = expected.rips.map(ends => Segment { from: @point(ends[0]), to: @point(ends[1]) })
  expect is_near(total_length(rips), total_length(edges))
  for edge in edges {
    expect is_near(
      total_length(rips.filter_map(rip => rip.shared_with(edge))),
      total_length(edges.filter_map(other => other.shared_with(edge))),
    )
  }
}

fn total_length(segments: [Segment]) -> F64 { segments.sum(segment => segment.length()) }

fn Pair.unfold(edit self) {
  motion = @real.unfold()
  expect (motion is none) == @closed.is_empty()
  made = motion else return
  last = @closed.pop() else return
  @swings.push(made)
  if last.hinge.is_empty() {
    @model.turn(last.rule else @rule_of(made.axis), last.moving, true)
  } else {
    @model = @model.restored(last.moving, last.hinge) else panic("nothing blocks an unfold")
  }
}

// Does `open step N`, and returns why that's refused, if it is.
pub fn Pair.open(edit self, step: Int) -> Refusal? {
  @steps += 1
  closed = @closed.first_where(one => one.step == step and @is_as_left(one))
  motion = @real.open(@steps, step) catch refusal {
    @check_obstacle(closed else panic("it's only in the way of a closed fold"), refusal)
    return refusal
  }

  expect (motion is none) == (closed is none)
  (some(made), some(Closed { moving, hinge, .. })) = (motion, closed) else return :not_closed(step)
  @swings.push(made)
  taking_back = Closed {
    step: @steps,
    moving,
    hinge: @model.hinge(moving),
    rule: none,
    opens: step,
  }

  if hinge.is_empty() {
    @model.turn(@rule_of(made.axis), moving, true)
  } else {
    @model = @model.restored(moving, hinge) else panic("the model can't open it")
  }

  if @closed.last()?.step == step {
    _ = @closed.pop()
  } else {
    @closed.push(taking_back)
    @forget_opened()
  }

  none
}

// Whether no `open step` has opened the fold, and all of its hinge is as it left it.
fn Pair.is_as_left(self, closed: Closed) -> Bool {
  not @closed.any(other => other.opens == closed.step)
    and @model.hinge(closed.moving).all(edge => @folds[closed.step].has(edge))
}

// The model can't open the fold either, and what's blamed is really there.
fn Pair.check_obstacle(self, closed: Closed, refusal: Refusal) {
  Closed { moving, hinge, .. } = closed
  expect @model.restored(moving, hinge) is none

  rules = hinge.map(edge => {
    @model.rule_along(edge, if moving.has(edge.one) { edge.one } else { edge.other })
  })

  match refusal {
    :blocked(shown) => expect rules.any(rule => [true, false].any(is_over => {
      @piles_in(shown) == @piles_of(@model.covers(rule, moving, is_over), beyond: rule)
    }))
    :overhangs(shown) => expect rules.any(rule => {
      near = Rule { a: -rule.a, b: -rule.b, c: -rule.c }
      @piles_in(shown) == @piles_of([moving], beyond: near)
    })
    :would_tear(_, rips) => {
      // Either the hinge isn't straight, or it's flat and has been doubled back.
      expect rules.any(rule => rule != rules[0]) or hinge.any(edge => edge.crease is not none)
      edges = hinge.map(edge => {
        ends = edge.ends.map(end => @point(@model.place(edge.one, end)))
        Segment { from: ends[0], to: ends[1] }
      })

      expect rips.all(rip => edges.any(edge => edge.shared_with(rip) is not none))
      expect 0.0 < total_length(rips) < total_length(edges) - 1.0
    }
    else => panic("opening a fold is never refused for that")
  }
}

fn Pair.piles_in(self, shapes: [Shape]) -> List<Spot> {
  @model.piles.keys().filter(spot => shapes.any(shape => shape.contains(@point(spot))))
}

fn Pair.piles_of(self, layers: [Set<Int>], beyond: Rule) -> List<Spot> {
  @model.piles.keys().filter(spot => {
    beyond.height(spot) > 0 and layers.any(layer => @model.pile(spot).any(id => layer.has(id)))
  })
}

// A fold that was opened by its number is passed over once the rest can be opened without it.
fn Pair.forget_opened(edit self) {
  opened = @closed.filter_map(closed => closed.opens)
  if opened.is_empty() { return }

  for steps in [copy opened] + opened.reversed().map(step => List.filled(1, step)) {
    others = @closed.filter(closed => not steps.has(closed.opens else closed.step))
    if can_open(@model, others) {
      @closed = others.map(closed => Closed { ..closed, rule: none })
      return @forget_opened()
    }
  }
}

fn Pair.rule_of(self, line: Line) -> Rule {
  (a, b) = headings.max_by(((x, y)) => @point((x, y)).normalize_or_zero().dot(line.normal))
    else panic("there are headings")
  c = (line.offset * @point((a, b)).length()).round().to_int() else panic("it's near the paper")
  Rule { a, b, c }
}

fn Pair.flip(edit self, heading: Heading) {
  axis = Rule { a: headings[heading].0, b: headings[heading].1, c: 0 }
  @swings.push(@real.flip(@line(axis)))
  @model.turn(axis, Set.of(List.filled_by(64, id => id)), true)
  @turn_closed(axis)
}

// The whole stack has been turned over about the axis.
fn Pair.turn_closed(edit self, axis: Rule) {
  (x, y) = axis.mirror((0, 0))
  for edit closed in @closed {
    rule = closed.rule else continue
    (a, b) = Rule { ..axis, c: 0 }.mirror((rule.a, rule.b))
    closed.rule = Rule { a, b, c: rule.c + a * x + b * y }
  }
}

pub fn Pair.triangle(self, pile: u8) -> List<Spot> {
  @model.triangles[@model.pile(@spot(pile))[0]].now
}

// The stencil, mirrored in a rule and laid on the pile's square.
pub fn Pair.lay(self, pile: u8, stencil: Stencil, heading: Heading) -> List<Spot> {
  (spot, (a, b)) = (@spot(pile), headings[heading])
  stencil.outline()
    .map(corner => Rule { a, b, c: 0 }.mirror(corner))
    .map(((x, y)) => (x + spot.0.floor_div(6) * 6, y + spot.1.floor_div(6) * 6))
}

fn Pair.snip(edit self, polygon: [Spot]) {
  piles = @model.piles.keys().filter(spot => is_inside(polygon, spot))
  @cut(:inside(polygon.map(corner => @point(corner))), piles.flat_map(spot => @model.pile(spot)))
}

fn Pair.trim(edit self, rule: Rule) { @cut(:beyond(@line(rule)), @model.beyond(rule)) }

// `taken` is the triangles that are under the scissors.
fn Pair.cut(edit self, cut: Cut, taken: [Int]) {
  expect @real.snip(cut).scraps().is_empty() == taken.is_empty()
  @model.keep(id => not taken.has(id))
  if not @model.piles.is_empty() {
    kept = @model.largest_pieces().min_by(piece => @rank(piece)) else panic("paper is left")
    expect kept.all(id => @facets_with(id) == 1)
    @model.keep(id => kept.has(id))
  }

  left = @model.ids()
  @closed.retain(closed => left.any(id => closed.moving.has(id)))
  for edit closed in @closed {
    closed.hinge.retain(edge => left.has(edge.one) and left.has(edge.other))
  }

  @forget_opened()
}

// How far left a piece of the sheet reaches, and how far down, and then where its middle is.
fn Pair.rank(self, piece: Set<Int>) -> List<F64> {
  corners = piece.keys().flat_map(id => @model.triangles[id].home).map(spot => @point(spot))
  (xs, ys) = (corners.map(at => at.x).sorted_by(x => x), corners.map(at => at.y).sorted_by(y => y))
  [xs[0], ys[0], xs.sum(), ys.sum()].map(place => place.round_to(6))
}

fn Pair.home(self, id: Int) -> Point { @point(center(@model.triangles[id].home)) }

fn Pair.facets_with(self, id: Int) -> Int {
  @real.facets.count(facet => facet.shape.contains(@home(id)))
}

pub fn Pair.compare_piles(self, facets: [Facet]) {
  expect is_near(facets.sum(facet => facet.shape.area()), 9.0 * F64(@model.ids().size))
  for spot, pile in @model.piles {
    found =
      facets.filter(facet => facet.shape.contains(facet.placement.inverse().apply(@point(spot))))
    expect found.size == pile.size
    for i, id in pile {
      expect is_same_place(found[i].placement.apply(@home(id)), @point(spot))
      expect (found[i].face == :front) == @model.triangles[id].is_face_up
    }
  }
}

fn Pair.check_whole_sheet(self) {
  pieces = @real.facets + @real.scraps
  whole = Model(@sheet.outline()).ids()
  for id in 0..64 {
    expect pieces.count(piece => piece.shape.contains(@home(id)))
      == whole.count(other => other == id)
  }

  for piece in pieces {
    expect is_near(F64(piece.share) / F64(whole_sheet) * 9.0 * F64(whole.size), piece.shape.area())
  }
}

pub fn Pair.compare_creases(self, found: [Crease]) {
  var length = 0.0
  for edge in @model.edges {
    segment = Segment { from: @point(edge.ends[0]), to: @point(edge.ends[1]) }
    crease = found.first_where(one => one.along.shared_with(segment) is not none)
    expect (crease?.kind.name else "flat") == (edge.crease else "flat")
    if crease is not none { length += segment.length() }
  }

  expect is_near(found.sum(crease => crease.along.length()), length)
}

// Returns how it ended, if it's a fold.
pub fn Pair.step(edit self, move: Move) -> Verdict? {
  @steps += 1
  match move {
    :fold(attempt) => return @fold(attempt)
    :unfold => @unfold()
    :flip(heading) => @flip(heading)
    :snip(pile) => @snip(@triangle(pile))
    :stamp(pile, stencil, heading) => @snip(@lay(pile, stencil, heading))
    :trim(pile, heading) => @trim(@rule(pile, heading, 1))
  }

  none
}

// Opens every fold, and checks the flat sheet.
pub fn Pair.finish(edit self) {
  while not @closed.is_empty() {
    @unfold()
    @compare_piles(@real.facets)
  }

  expect @real.unfold() is none
  expect @model.piles.all((_, pile) => pile.size == 1)
  @check_whole_sheet()
  @compare_creases(creases.pattern(@real.facets, @swings))
}

pub fn random_move(edit rng: random.Rng) -> Move {
  (pile, heading, end) = (u8(rng.below(256)), rng.below(8), End.all[rng.below(2)])
  pinch: Pinch = match rng.below(16) {
    0 => return :unfold
    1 => return :flip(heading)
    2 => return :snip(pile)
    3 | 4 => :everything
    5..=9 => :flap(end)
    else => :layers(end, 1 + rng.below(3))
  }

  :fold(Attempt {
    pile,
    heading,
    rules_back: 1 + rng.below(3),
    pinch,
    direction: Direction.all[rng.below(2)],
  })
}

pub fn random_move_or_cut(edit rng: random.Rng) -> Move {
  (pile, heading) = (u8(rng.below(256)), rng.below(8))
  match rng.below(20) {
    0 | 1 => :stamp(pile, Stencil.all[rng.below(Stencil.all.size)], heading)
    2 => :trim(pile, heading)
    else => random_move(edit rng)
  }
}

// Half of these moves lift one side of some crease, and fold along it. Most of the rest are small
// folds, which leave the earlier creases free.
pub fn Pair.random_move_by_hand(self, edit rng: random.Rng) -> Move {
  if rng.below(6) == 0 { return random_move_or_cut(edit rng) }

  creased = @model.edges.filter(edge => edge.crease is not none)
  edges = if creased.is_empty() or rng.below(2) == 0 { copy @model.edges } else { creased }
  edge = rng.choice(edges) else return :unfold
  id = [edge.one, edge.other][rng.below(2)]
  rule = @model.rule_along(edge, id)
  spot = center(@model.triangles[id].now)
  end = End.all[rng.below(2)]
  :fold(Attempt {
    pile: u8(@model.piles.keys().find(spot) else panic("a triangle is in a pile")),
    heading: headings.find((rule.a, rule.b)) else panic("an edge is along a rule"),
    rules_back: 1,
    pinch: if rng.below(2) == 0 { :flap(end) } else { :layers(end, 1 + rng.below(2)) },
    direction: if end is :top { :over } else { :behind },
  })
}
