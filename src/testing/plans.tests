// Follows a plan that's given as text, and looks at what came of it.
import random
import ../facet { Facet, whole_sheet }
import ../film
import ../geometry { distance, point, polar }
import ../lesson { Lesson }
import ../plan
import ../shape
import ../wording
import ./helpers { is_near, rounded, typed }

pub fn follow(text: Str) -> Lesson { lesson.follow(plan.parse(text)) }

// What the plan's last step does, or why the plan is refused.
pub fn outcome(text: Str) -> Text {
  done = follow(text)
  if done.ending is :refused(_, _, why) { return why.reason() }
  wording.effect(done.scenes[done.scenes.size - 1].change)
}

// The film's captions from the plan's last step on, up to the picture of the opened sheet.
pub fn last_captions(text: Str) -> List<Text> {
  done = follow(text)
  cards = film.write(done).split_text("<text class='heading'").list()
  cards[done.scenes.size..cards.size - 1].map(words => {
    rows = words.cut_text("<g class='detail'>").0.split_text("font-size=").list()[1..]
    rows.map(row => (row.cut('>').1 else "").cut('<').0).join(" ")
  })
}

pub const examples = embed "../../examples/"

pub fn example(name: Str) -> Text {
  (_, bytes) = examples.first_where(file => file.0 == "{name}.fold") else panic("it's an example")
  bytes.utf8() else panic("an example is text")
}

// Facets that are joined in the sheet are still joined on the table.
fn is_untorn(facets: [Facet]) -> Bool {
  shape.joints(facets.map(facet => facet.shape)).all(joint => {
    one = facets[joint.first].placement.apply_to_segment(joint.along)
    other = facets[joint.second].placement.apply_to_segment(joint.along)
    distance(one.from, other.from) + distance(one.to, other.to) < 0.0001
  })
}

// Nothing tears, no paper is lost, an opened sheet lies face up, and the film can be drawn.
pub fn check_rules(done: Lesson) {
  expect done.scenes.all(scene => is_untorn(scene.after))

  pieces = done.paper.facets + done.paper.scraps
  for piece in pieces {
    expect is_near(F64(piece.share) / F64(whole_sheet), piece.shape.area() / done.plan.sheet.area())
  }

  var rng = random.new(0)
  for _ in 0..100 {
    spot = point(rng.float() - 0.5, rng.float() - 0.5) * 220.0
    expect pieces.count(piece => piece.shape.contains(spot))
      == if done.plan.sheet.contains(spot) { 1 } else { 0 }
  }

  if done.ending is :opened(_, _) { expect done.paper.facets.all(facet => facet.face == :front) }
  svg = film.write(done)
  expect not svg.contains("NaN") and not svg.contains("Infinity")
}

// The same plan, with each of its points turned about 0,0 and perhaps rounded.
pub fn retyped(text: Str, degrees: F64, is_rounded: Bool) -> Text {
  text.lines()
    .map(line => {
      line.words()
        .map(word => {
          (x, some(y)) = word.cut(',') else return "{word}"
          (some(across), some(up)) = (x.to_float(), y.to_float()) else panic("it's a point")
          at = point(across, up).rotate(polar(1.0, degrees))
          if is_rounded { rounded(at) } else { typed(at) }
        })
        .join(" ")
    })
    .join("\n")
}
