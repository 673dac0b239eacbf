// A plain model of paper, which shares no code with the program. A square is ruled into 64
// triangles with whole coordinates, and is only ever folded or cut along the rules. So the
// triangles always lie in tidy piles, and there's no geometry to get wrong.

pub type Spot = (Int, Int)

// The line a * x + b * y = c. The paper where that sum is larger is what's folded.
pub data Rule { a: Int, b: Int, c: Int }

pub fn Rule.height(self, spot: Spot) -> Int { @a * spot.0 + @b * spot.1 - @c }

pub fn Rule.mirror(self, spot: Spot) -> Spot {
  steps = 2 * @height(spot) / (@a * @a + @b * @b)
  (spot.0 - steps * @a, spot.1 - steps * @b)
}

pub data Triangle { home: List<Spot>, now: List<Spot>, is_face_up: Bool = true }

pub fn center(corners: [Spot]) -> Spot {
  (corners.sum(spot => spot.0) / 3, corners.sum(spot => spot.1) / 3)
}

// Whether a ray from the middle of a triangle crosses an odd number of the polygon's sides.
pub fn is_inside(polygon: [Spot], spot: Spot) -> Bool {
  var is_odd = false
  for i, (x, y) in polygon {
    (next_x, next_y) = polygon[(i + 1) % polygon.size]
    if (y > spot.1) != (next_y > spot.1)
        and x + (spot.1 - y) * (next_x - x) / (next_y - y) > spot.0 {
      is_odd = not is_odd
    }
  }

  is_odd
}

// Two triangles that share the edge between `ends`.
pub data Edge { one: Int, other: Int, ends: List<Spot>, crease: Text? = none }

pub data Model {
  triangles: List<Triangle> = [],
  edges: List<Edge> = [],
  piles: Map<Spot, List<Int>> = Map(),  // each from the bottom up
}

pub type Outcome = done | tears | blocked | misses | too_thin

// The outline runs along the rules, within 12 of the middle.
pub fn Model.new(outline: [Spot]) -> Model {
  var model = Model {}
  for cell in 0..16 {
    (x, y) = (cell % 4 * 6 - 12, cell / 4 * 6 - 12)
    square = [(x, y), (x + 6, y), (x + 6, y + 6), (x, y + 6)]
    for side in 0..4 {
      home: List<Spot> = [square[side], square[(side + 1) % 4], (x + 3, y + 3)]
      one = model.triangles.size
      for other, earlier in model.triangles {
        ends = home.filter(spot => earlier.home.has(spot))
        if ends.size == 2 { model.edges.push(Edge { one, other, ends }) }
      }

      model.piles[center(home)] = [one]
      model.triangles.push(Triangle { home, now: home })
    }
  }

  left_out = model.ids().filter(id => not is_inside(outline, center(model.triangles[id].home)))
  model.keep(id => not left_out.has(id))
  model
}

// The triangles that haven't been cut off.
pub fn Model.ids(self) -> List<Int> { @piles.values().flat_map(pile => pile) }

pub fn Model.place(self, id: Int, corner: Spot) -> Spot {
  @triangles[id].now[@triangles[id].home.find(corner) else panic("it's a corner of the triangle")]
}

// The triangles that can be reached from `start` over these edges.
fn spread(start: [Int], edges: [Edge]) -> Set<Int> {
  var found = Set.of(start)
  while edges.first_where(edge => found.has(edge.one) != found.has(edge.other)) is some(edge) {
    found.extend([edge.one, edge.other])
  }

  found
}

// The triangles, grouped by which ones these edges hold together.
fn pieces(ids: [Int], edges: [Edge]) -> List<Set<Int>> {
  var found = List<Set<Int>>()
  for id in ids {
    if not found.any(piece => piece.has(id)) { found.push(spread([id], edges)) }
  }

  found
}

pub fn Model.beyond(self, rule: Rule) -> List<Int> {
  @piles.keys().filter(spot => rule.height(spot) > 0).flat_map(spot => @pile(spot))
}

pub fn Model.pile(self, spot: Spot) -> List<Int> { @piles.get(spot) else [] }

// Whether the edge is anywhere but along the rule.
fn Model.is_off(self, edge: Edge, rule: Rule) -> Bool {
  edge.ends.any(end => rule.height(@place(edge.one, end)) != 0)
}

// The triangles beyond the rule, grouped into pieces with no crease across them.
fn Model.layers(self, rule: Rule) -> List<Set<Int>> {
  pieces(@beyond(rule), @edges.filter(edge => edge.crease is none and @is_off(edge, rule)))
}

// The same, but with flat paper as one piece, whatever creases it has.
fn Model.flat_layers(self, rule: Rule) -> List<Set<Int>> {
  flat = @edges.filter(edge => @triangles[edge.one].is_face_up == @triangles[edge.other].is_face_up)
  pieces(@beyond(rule), flat.filter(edge => @is_off(edge, rule)))
}

// Whether some pile has one of `upper` above one of `lower`.
fn Model.lies_over(self, upper: Set<Int>, lower: Set<Int>) -> Bool {
  @piles.any((_, pile) => {
    pile.find_where(id => lower.has(id)) is some(lowest)
      and pile[lowest + 1..].any(id => upper.has(id))
  })
}

// All that has to move with these triangles, if no edge is to come apart.
pub fn Model.dragged(self, rule: Rule, start: [Int]) -> Set<Int> {
  spread(start, @edges.filter(edge => @is_off(edge, rule)))
}

// All that the lifted triangles drag, with each loose layer that's caught and all that it drags.
pub fn Model.carried(self, rule: Rule, lifted: [Int], pinned: [Int]) -> Set<Int> {
  @with_caught(rule, lifted, @loose_layers(rule, pinned))
}

fn Model.loose_layers(self, rule: Rule, pinned: [Int]) -> List<Set<Int>> {
  @flat_layers(rule).filter(layer => not pinned.any(id => layer.has(id)))
}

fn Model.with_caught(self, rule: Rule, lifted: [Int], loose: [Set<Int>]) -> Set<Int> {
  var moving = @dragged(rule, lifted)
  loop {
    caught = loose.first_where(layer => {
      not moving.has_any(layer) and @lies_over(moving, layer) and @lies_over(layer, moving)
    }) else return moving

    moving.add_all(@dragged(rule, caught.keys()))
  }
}

// The layers that stay, on the side of the moving ones that those swing toward.
pub fn Model.covers(self, rule: Rule, moving: Set<Int>, is_over: Bool) -> List<Set<Int>> {
  @layers(rule).filter(layer => {
    not moving.has_any(layer)
      and if is_over { @lies_over(layer, moving) } else { @lies_over(moving, layer) }
  })
}

// The layers that are held down and joined to the flap, and where on the table each edge would rip.
pub data Tear { layers: List<Set<Int>>, rips: List<List<Spot>> }

// The flap is all that would be carried if the held layers were cut free first.
pub fn Model.tear(self, rule: Rule, lifted: [Int], pinned: [Int]) -> Tear {
  held = @layers(rule).filter(layer => pinned.any(id => layer.has(id)))
  ids = held.flat_map(layer => layer.keys())
  freed = Model {
    ..self,
    edges: @edges.filter(edge => not ids.has(edge.one) and not ids.has(edge.other)),
  }

  flap = freed.with_caught(rule, lifted, @loose_layers(rule, pinned))
  ripped = @edges.filter(edge => flap.has(edge.one) != flap.has(edge.other) and @is_off(edge, rule))
  Tear {
    layers: held.filter(layer => ripped.any(edge => layer.has(edge.one) or layer.has(edge.other))),
    rips: ripped.map(edge => edge.ends.map(end => @place(edge.one, end))),
  }
}

pub fn Model.judge(self, moving: Set<Int>, pinned: [Int], is_over: Bool) -> Outcome {
  if pinned.any(id => moving.has(id)) { return :tears }
  for _, pile in @piles {
    // What moves has to be at the end of its pile that it swings toward.
    if not pile.map(id => moving.has(id) == is_over).is_sorted() { return :blocked }
  }

  if moving.size == @piles.values().sum(pile => pile.size) { :misses } else { :done }
}

// Deals the moving triangles onto their new piles one at a time, like cards.
pub fn Model.turn(edit self, rule: Rule, moving: Set<Int>, is_over: Bool) {
  before = copy @piles
  for spot, pile in before { @piles[spot] = pile.filter(id => not moving.has(id)) }
  for spot, pile in before {
    hand = if is_over { pile.reversed() } else { copy pile }
    for id in hand.filter(card => moving.has(card)) {
      edit target = @piles.get_or_insert(rule.mirror(spot), [])
      target.insert(if is_over { target.size } else { 0 }, id)
      @triangles[id].now = @triangles[id].now.map(corner => rule.mirror(corner))
      @triangles[id].is_face_up = not @triangles[id].is_face_up
    }
  }

  @piles.retain((_, pile) => not pile.is_empty())
  @press()
}

// An edge whose triangles are in one pile is creased, and is a valley if their fronts meet.
fn Model.press(edit self) {
  for i, edge in copy @edges {
    pair = @pile(center(@triangles[edge.one].now)).filter(id => id == edge.one or id == edge.other)
    if pair is [lower, _] {
      @edges[i].crease = if @triangles[lower].is_face_up { "valley" } else { "mountain" }
    }
  }
}

// The edges between these triangles and the rest. Each has its crease only if it's folded shut.
pub fn Model.hinge(self, moving: Set<Int>) -> List<Edge> {
  @edges.filter(edge => moving.has(edge.one) != moving.has(edge.other)).map(edge => {
    is_shut = center(@triangles[edge.one].now) == center(@triangles[edge.other].now)
    if is_shut { copy edge } else { Edge { ..edge, crease: none } }
  })
}

// The rule that the edge lies along now, with that one of its two triangles beyond it.
pub fn Model.rule_along(self, edge: Edge, id: Int) -> Rule {
  (from, to) = (@place(id, edge.ends[0]), @place(id, edge.ends[1]))
  (a, b) = ((from.1 - to.1).sign(), (to.0 - from.0).sign())
  rule = Rule { a, b, c: a * from.0 + b * from.1 }
  if rule.height(center(@triangles[id].now)) > 0 { rule } else { Rule { a: -a, b: -b, c: -rule.c } }
}

// Finds a fold of just these triangles that leaves their hinge as it's given, and makes it.
pub fn Model.restored(self, moving: Set<Int>, hinge: [Edge]) -> Model? {
  rule = @rule_along(hinge[0], if moving.has(hinge[0].one) { hinge[0].one } else { hinge[0].other })
  if hinge.any(edge => @is_off(edge, rule)) { return none }
  if @ids().any(id => moving.has(id) and rule.height(center(@triangles[id].now)) < 0) {
    return none
  }

  for is_over in [true, false] {
    var after = copy self
    after.turn(rule, moving, is_over)
    if @judge(moving, [], is_over) != :blocked and after.hinge(moving) == hinge { return after }
  }

  none
}

pub fn Model.keep(edit self, is_kept: fn(Int) -> Bool) {
  for spot in @piles.keys() { @piles[spot] = @pile(spot).filter(id => is_kept(id)) }
  @piles.retain((_, pile) => not pile.is_empty())
  @edges.retain(edge => is_kept(edge.one) and is_kept(edge.other))
}

// There's more than one if they tie.
pub fn Model.largest_pieces(self) -> List<Set<Int>> {
  parts = pieces(@ids(), @edges)
  parts.filter(piece => parts.all(other => other.size <= piece.size))
}

// The triangle's corners, the middles of its sides and its own middle, each as it is in the opened
// sheet and as it lies now. All are doubled, to keep them whole.
pub fn Triangle.spots(self) -> List<(Spot, Spot)> {
  doubled = [@home, @now].map(corners => {
    middle = center(corners)
    var spots: List<Spot> = [(2 * middle.0, 2 * middle.1)]
    for i, (x, y) in corners {
      next = corners[(i + 1) % 3]
      spots += [(2 * x, 2 * y), (x + next.0, y + next.1)]
    }

    spots
  })

  List.filled_by(7, i => (doubled[0][i], doubled[1][i]))
}

// Triangles that lie flat together have the same.
fn Triangle.turn(self) -> (Bool, Int, Int) {
  (a, b) = (@home[1].0 - @home[0].0, @home[1].1 - @home[0].1)
  (x, y) = (@now[1].0 - @now[0].0, @now[1].1 - @now[0].1)
  if @is_face_up {
    (true, a * x + b * y, a * y - b * x)
  } else {
    (false, a * x - b * y, a * y + b * x)
  }
}

// The spots of the sheet that a pencil could mark at that place, both doubled. Paper that lies flat
// around the place has to be outermost in each of its piles.
pub fn Model.under_pencil(self, place: Spot, is_from_above: Bool) -> List<Spot> {
  var is_open = Map<(Spot, (Bool, Int, Int)), Bool>()
  for _, pile in @piles {
    for i, id in pile {
      (home, _) = @triangles[id].spots().first_where(((_, now)) => now == place) else continue
      edit open = is_open.get_or_insert((home, @triangles[id].turn()), true)
      if i != (if is_from_above { pile.size - 1 } else { 0 }) { open = false }
    }
  }

  Set.of(is_open.filter_map((key, open) => if open { key.0 } else { none })).keys()
}

// Where on the table the edge of a piece with no crease across it turns.
pub fn Model.corners(self) -> Set<Spot> {
  var found = Set<Spot>()
  for piece in pieces(@ids(), @edges.filter(edge => edge.crease is none)) {
    var degrees = Map<Spot, Int>()
    for id in piece {
      for i, corner in @triangles[id].now { degrees.get_or_insert(corner, 0) += [45, 45, 90][i] }
    }

    found.extend(degrees.filter_map((corner, angle) => if angle % 180 != 0 {
      corner
    } else {
      none
    }))
  }

  found
}
