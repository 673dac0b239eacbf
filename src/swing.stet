// Half a turn of some facets about a line, which is all that a fold, an unfold or a flip is.
import ./facet { Facet, total_share }
import ./geometry { Line }

// A flap swings over the top of the stack (a valley fold) or behind it (a mountain fold).
pub type Direction = over | behind

pub table Direction.opposite(self) -> Direction {
  :over   => :behind
  :behind => :over
}

// Both lists run from the bottom up, as they lie before the swing. `direction` is the way that
// the paper beyond the axis goes.
pub data Swing { axis: Line, direction: Direction, still: List<Facet>, flap: List<Facet> }

// Where the flap's layer at this position is in the stack, once it has landed.
spec fn Swing.landing(self, layer: Int) -> Int {
  (if @direction is :over { @still.size } else { 0 }) + @flap.size - 1 - layer
}

// The stack after the swing, from the bottom up.
pub fn Swing.landed(self) -> List<Facet> {
  claim result.size == @still.size + @flap.size
  claim total_share(result) == total_share(@still) + total_share(@flap)

  // The flap's layers are the same pieces of paper, in reverse order and the other way up.
  claim every i, before in @flap {
    after = result[@landing(i)]
    identical(after.shape, before.shape)
      and after.share == before.share
      and after.face != before.face
  }

  // The others are as they were, all under the flap or all over it.
  claim every i, before in @still {
    identical(result[if @direction is :over { i } else { @flap.size + i }], before)
  }

  turned = @flap.map(facet => facet.turned_over(@axis)).reversed()
  match @direction {
    :over => @still + turned
    :behind => turned + @still
  }
}
