// The phrases that the report and the animation share.
import ./facet { Facet, whole_sheet }
import ./lesson { Change, Move }
import ./paper { Paper }
import ./plan { Step }

// The teacher's own words for a step, if she gave any.
pub fn caption(step: Step, move: Move) -> Text { step.caption else instruction(move) }

pub fn instruction(move: Move) -> Text {
  match move {
    :fold(request) => {
      what: Text = match request.grip {
        :everything => "it"
        :layers(end, 1) => "the {end.name} layer"
        :layers(end, count) => "the {end.name} {count} layers"
        :flap(end) => "the {end.name} flap"
      }

      "Fold {what} {request.direction.name} along the line"
    }
    :unfold => "Open the fold"
    :take_back(step) => "Take back step {step}"
    :flip(_) => "Turn it over"
    :snip(:inside(_)) => "Snip through every layer"
    :snip(:beyond(_)) => "Cut along the line"
  }
}

pub fn effect(change: Change) -> Text {
  match change {
    :swung(motion) => {
      total = motion.flap.size + motion.still.size
      "moves {motion.flap.size.with_commas()} of {total.with_noun("facet", "facets")}"
    }
    :snipped(snip) => "takes off {snip.scraps().size.with_noun("scrap", "scraps")}"
  }
}

// Where the whole sheet has gone.
pub fn account(sheet: Paper) -> Text {
  facets = sheet.facets.size.with_noun("facet", "facets")
  scraps = sheet.scraps.size.with_noun("scrap", "scraps")
  "{percent(sheet.facets)} of the sheet is in {facets}, and {percent(sheet.scraps)} in {scraps}"
}

// Ties round to even, so that two parts of the sheet add up to 100.
pub fn percent(pieces: [Facet]) -> Text {
  hundredths = pieces.sum(piece => piece.share).mul_div(10_000, whole_sheet, :half_even)
    else panic("the pieces are at most a sheet")
  "{decimal(F64(hundredths) / 100.0, 2)}%"
}

// At most that many places, and never "-0".
pub fn decimal(number: F64, places: Int) -> Text {
  number.round_to(places).to_fixed(places).without_trailing_zeros()
}
