// Cuts the stack along a fold's line into layers, and puts it together again once they're chosen.
import ./facet { Division, Facet }
import ./shape { Shape }
import ./tile { Tile }

// A connected part of a facet that's beyond the fold line. It moves whole or not at all.
pub data Layer { facet: Size, in_sheet: Shape, on_table: Shape }

// The stack, cut along the fold line: what's short of it in each facet, and the layers beyond it.
pub data Split { near: List<Shape> = [], layers: List<Layer> = [] }

// Whether the layers are in the stack's order, and each lies where its facet does.
pub spec fn Split.lies_in(self, facets: [Facet]) -> Bool {
  every upper, layer in @layers {
    layer.facet < facets.size
      and identical(layer.on_table, layer.in_sheet.placed(facets[layer.facet].placement))
      and every lower in 0..upper { @layers[lower].facet <= layer.facet }
  }
}

pub fn Split.of(facets: [Facet], halves: [Division]) -> Split {
  claim result.near.size == facets.size and result.lies_in(facets)

  var split = Split {}
  for i, facet in facets {
    split.near.push(halves[i].stays)
    for piece in halves[i].leaves.pieces() {
      split.layers.push(Layer {
        facet: i,
        in_sheet: piece,
        on_table: piece.placed(facet.placement),
      })
    }
  }

  split
}

// The tiles of one facet's layers that move, or of those that don't.
pub spec fn tiles_of(facet: Int, layers: [Layer], moves: [Bool], is_moving: Bool) -> [Tile] {
  last = layers.last() else return []
  earlier = tiles_of(facet, layers[..layers.size - 1], moves, is_moving)
  is_one = last.facet == facet and moves.get(layers.size - 1) == is_moving
  if is_one { earlier + last.in_sheet.tiles } else { earlier }
}

// Whether just the layers that move leave each facet, and all the rest of it stays.
pub spec fn are_divided(
  near: [Shape],
  layers: [Layer],
  moves: [Bool],
  divisions: [Division],
) -> Bool {
  divisions.size == near.size and every i, division in divisions {
    identical(division.leaves.tiles, tiles_of(i, layers, moves, true))
      and identical(division.stays.tiles, near[i].tiles + tiles_of(i, layers, moves, false))
  }
}

pub fn Split.divide(self, moves: [Bool]) -> List<Division> {
  claim are_divided(@near, @layers, moves, result)

  var divisions = @near.map(near => Division { stays: near, leaves: Shape {} })
  for i, layer in @layers {
    invariant are_divided(@near, @layers[..i], moves, divisions)

    edit part = if moves[i] { divisions[layer.facet].leaves } else { divisions[layer.facet].stays }
    part.tiles += layer.in_sheet.tiles
  }

  divisions
}
