// The phrases that the report and the animation share.
import ./facet { Facet, whole_sheet }
import ./fingers { Grip }
import ./paper { Paper }
import ./plan { Action, Step }
import ./scene { Change, Move }
import ./swing { Direction }

// The teacher's own words for a step, if she gave any.
pub fn caption(step: Step, move: Move?) -> Text {
  step.caption else move.map(instruction) else intention(step.action)
}

pub fn instruction(move: Move) -> Text {
  match move {
    :fold(request) => folding(request.grip, request.direction)
    :unfold => unfolding
    :open(step) => opening(step)
    :take_back(step) => "Take back step {step}"
    :flip(_) => flipping
    :snip(:inside(_)) => snipping
    :snip(:beyond(_)) => trimming
  }
}

// The same, for a step whose points couldn't be found.
fn intention(action: Action) -> Text {
  match action {
    :fold(grip, _, _, direction) => folding(grip, direction)
    :unfold => unfolding
    :open(step) => opening(step)
    :flip(_) => flipping
    :snip(_) | :punch(_, _) => snipping
    :trim(_, _) => trimming
  }
}

const unfolding = "Open the fold"
const flipping = "Turn it over"
const snipping = "Snip through every layer"
const trimming = "Cut along the line"

fn opening(step: Int) -> Text { "{unfolding} of step {step}" }

fn folding(grip: Grip, direction: Direction) -> Text {
  what: Text = match grip {
    :everything => "it"
    :layers(end, 1) => "the {end.name} layer"
    :layers(end, count) => "the {end.name} {count} layers"
    :flap(end) => "the {end.name} flap"
  }

  "Fold {what} {direction.name} along the line"
}

pub fn effect(change: Change) -> Text {
  match change {
    :swung(motion) => {
      total = motion.flap.size + motion.still.size
      "moves {motion.flap.size.with_commas()} of {total.with_noun("facet", "facets")}"
    }
    :snipped(snip) => "takes off {snip.scraps().size.with_noun("scrap", "scraps")}"
  }
}

// Where the whole sheet has gone.
pub fn account(sheet: Paper) -> Text {
  facets = sheet.facets.size.with_noun("facet", "facets")
  scraps = sheet.scraps.size.with_noun("scrap", "scraps")
  "{percent(sheet.facets)} of the sheet is in {facets}, and {percent(sheet.scraps)} in {scraps}"
}

// Ties round to even, so that two parts of the sheet add up to 100.
pub fn percent(pieces: [Facet]) -> Text {
  hundredths = pieces.sum(piece => piece.share).mul_div(10_000, whole_sheet, :half_even)
    else panic("the pieces are at most a sheet")
  "{decimal(F64(hundredths) / 100.0, 2)}%"
}

// At most that many places, and never "-0".
pub fn decimal(number: F64, places: Int) -> Text {
  number.round_to(places).to_fixed(places).without_trailing_zeros()
}
