// Writes the model's steps out as a plan, as a teacher would. Wherever the paper has corners to go
// by, her points are a hair off, and the paper still has to end up exactly as the model's does.
import random
import ../facet { Facet }
import ../geometry { Line, Placement, Point, point, polar }
import ./helpers { typed }
import ./model { Rule, Spot }
import ./pair { Attempt, Move, Pair }

// How the points of a step were typed.
pub type Typing =
  | exactly
  | corner_to_corner  // one corner onto another, with both a hair off
  | through_corners   // the line through two corners, with both a hair off
  | beside_corners    // a line that runs a hair from two corners, by points that are far from any
  | at_corners        // a snip, with those of its points that are at corners a hair off

// A plan flips the stack about its own middle, so `table` takes the pair's places to the plan's.
pub data Teacher { pair: Pair, rng: random.Rng, table: Placement = Placement {} }

pub fn Teacher.place(self, spot: Spot) -> Point { @table.apply(@pair.point(spot)) }

pub fn Teacher.exact(self, spots: [Spot]) -> Text {
  spots.map(spot => typed(@place(spot))).join(" ")
}

pub fn Teacher.rough(edit self, spot: Spot) -> Text {
  typed(@place(spot) + polar(0.0099, 360.0 * @rng.float()))
}

// Two points on the rule, far off the paper, each pushed aside by up to `error`.
fn Teacher.far_ends(edit self, rule: Rule, from: Spot, error: F64) -> Text {
  line = @table.apply_to_line(@pair.line(rule))
  ends = [-70.0, 70.0].map(along => {
    aside = error * (2.0 * @rng.float() - 1.0)
    line.nearest(@place(from)) + line.normal.perpendicular() * along + line.normal * aside
  })

  ends.map(typed).join(" ")
}

fn Teacher.along(edit self, rule: Rule, from: Spot) -> (Text, Typing) {
  on_rule = @pair.model.corners().filter(corner => rule.height(corner) == 0).keys()
  start = "{@exact([from])} along"
  [first, .., last] = on_rule else return ("{start} {@far_ends(rule, from, 0.0)}", :exactly)
  if @rng.below(2) == 0 {
    ("{start} {@far_ends(rule, from, 0.0099)}", :beside_corners)
  } else {
    ("{start} {@rough(first)} {@rough(last)}", :through_corners)
  }
}

fn Teacher.fold(edit self, attempt: Attempt) -> (Text, Typing) {
  from = @pair.spot(attempt.pile)
  rule = @pair.rule(attempt.pile, attempt.heading, attempt.rules_back)
  corners = @pair.model.corners()
  matched =
    corners.keys().first_where(one => rule.height(one) > 0 and corners.has(rule.mirror(one)))
  (aim, typing): (Text, Typing) = if attempt.pinch is :everything and matched is some(corner) {
    ("{@rough(corner)} to {@rough(rule.mirror(corner))}", :corner_to_corner)
  } else if @rng.below(4) == 0 {
    ("{@exact([from])} to {@exact([rule.mirror(from)])}", :exactly)
  } else {
    @along(rule, from)
  }

  ("fold {attempt.grip()} {aim} {if attempt.direction is :behind { "behind" } else { "" }}", typing)
}

fn Teacher.snip(edit self, polygon: [Spot]) -> (Text, Typing) {
  corners = @pair.model.corners()
  var text = "snip"
  for spot in polygon {
    text += " {if corners.has(spot) { @rough(spot) } else { @exact([spot]) }}"
  }

  (text, if polygon.any(spot => corners.has(spot)) { :at_corners } else { :exactly })
}

fn Teacher.flip(edit self, heading: Int) -> Text {
  corners =
    @pair.model.ids().flat_map(id => @pair.model.triangles[id].now).map(spot => @place(spot))
  (words, across) = if heading % 2 == 0 {
    ("flip", point(1.0, 0.0))
  } else {
    ("flip up", point(0.0, 1.0))
  }

  places = corners.map(at => at.dot(across)).sorted_by(place => place)
  middle = Line { normal: across, offset: (places[0] + places[places.size - 1]) / 2.0 }
  pairs_axis = @table.apply_to_line(Line { ..@pair.line(@pair.rule(0, heading, 1)), offset: 0.0 })
  @table = @table.reflected(pairs_axis).reflected(middle)
  words
}

// Returns the line of the plan for a move that the pair is about to make.
pub fn Teacher.write(edit self, move: Move) -> (Text, Typing) {
  match move {
    :fold(attempt) => @fold(attempt)
    :unfold => ("unfold", :exactly)
    :flip(heading) => (@flip(heading), :exactly)
    :snip(pile) => @snip(@pair.triangle(pile))
    :stamp(pile, stencil, heading) => @snip(@pair.lay(pile, stencil, heading))
    :trim(pile, heading) => {
      (aim, typing) = @along(@pair.rule(pile, heading, 1), @pair.spot(pile))
      ("trim {aim}", typing)
    }
  }
}

pub fn Teacher.compare_piles(self, facets: [Facet]) {
  back = @table.inverse()
  @pair.compare_piles(facets.map(facet => {
    Placement { origin, x_axis, y_axis } = facet.placement
    placement = Placement {
      origin: back.apply(origin),
      x_axis: back.apply(x_axis) - back.origin,
      y_axis: back.apply(y_axis) - back.origin,
    }

    Facet { ..facet, placement }
  }))
}

// What the plan has to say of a step that isn't a fold, if it can't be done.
pub fn reason_against(move: Move, before: Pair, after: Pair) -> Text? {
  left = after.model.ids().size
  match move {
    :fold(_) | :flip(_) => none
    :unfold => if before.closed.is_empty() { "there's no fold to open" } else { none }
    _ if left == 0 => "the cut would leave nothing"
    _ if left == before.model.ids().size => "the cut takes nothing off"
    else => none
  }
}
