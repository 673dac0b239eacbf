// Puts a lesson together as one animated SVG.
import markup
import ./camera { Camera }
import ./card { Card }
import ./creases { Crease }
import ./dots
import ./facet { Facet, table_corners }
import ./fall { Fall }
import ./flight { Flight }
import ./guide
import ./lesson { Lesson }
import ./marks { Mark }
import ./plan { Plan, Step }
import ./refusal { Refusal }
import ./scene { Move, Scene }
import ./section
import ./shape { Shape }
import ./smil { Span }
import ./stage { Silhouette, silhouettes }
import ./wording

const style: Html = embed "style.html"

const glide_time = 700ms
const motion_time = 1800ms
const rest_time = 400ms
const ending_time = 7s

// What's on the stage and the card for one step.
data Shot { view: Camera, picture: Html, card: Card }

pub fn write(done: Lesson) -> Text {
  start = done.scenes.first()?.before else done.paper.facets
  var reel = Reel { plan: done.plan, stack: silhouettes(start) }
  for i, scene in done.scenes {
    reel.marks = done.marks.filter(mark => mark.steps_before <= i)
    caption = wording.caption(done.plan.steps[i], scene.move)
    reel.play(scene, "Step {i + 1} of {done.plan.steps.size}", caption, reading_time(caption))
  }

  reel.marks = done.marks
  last = match done.ending {
    :opened(opening, pattern) => {
      for scene in opening {
        reel.play(scene, "Opening out", wording.instruction(scene.move), 600ms)
      }

      opened_sheet(done, pattern)
    }
    :refused(step, move, why) => {
      heading = "Step {done.scenes.size + 1} is refused"
      refusal_shot(done, heading, wording.caption(step, move), move, why)
    }
    :mark_refused(marking, why) =>
      refusal_shot(done, "A mark is refused", "Mark {marking.name}", none, why)
  }

  reel.finish(last, done.paper.facets, repeats: done.ending is :opened(_, _))

  // The clip hides what's off the stage, when the window isn't the picture's shape.
  picture: Html = """
    <svg xmlns='http://www.w3.org/2000/svg' viewBox='0 0 960 640'>
    <title>{done.plan.title}</title>
    {style}<clipPath id='frame'><rect width='960' height='640'/></clipPath>
    <g clip-path='url(#frame)'><rect class='mat' width='960' height='640'/>
    {reel.footage}
    </g></svg>

    """
  picture.xml()
}

fn reading_time(caption: Str) -> Duration { 1200ms + 25ms * caption.char_count() }

// The film so far, and where it has left the paper, its marks and the camera.
type Reel {
  plan: Plan,
  stack: List<Silhouette>,
  marks: List<Mark> = [],
  footage: Html = "",
  length: Duration = 0s,
  view: Camera? = none,
}

fn Reel.play(edit self, scene: Scene, heading: Str, caption: Str, pause: Duration) {
  waiting = Span { start: @length, length: glide_time + pause }
  moving = waiting.then(motion_time)
  after = silhouettes(scene.after)
  (view, action) = @animate(scene, after, moving)
  picture = Html.join([
    smil.during(waiting, stage.stack(view, @stack, @plan)),
    smil.during(@gliding().then(pause), guide.preview(view, scene)),
    action,
    @while_marked(waiting, dots.at_rest(view, @marks, scene.before)),
    @while_marked(moving.then(rest_time), dots.at_rest(view, @marks, scene.after)),
  ])
  figure: Html = if scene.change is :swung(motion) { section.draw(motion) } else { "" }
  words = Card { heading, caption, detail: "This {wording.effect(scene.change)}.", figure }
  whole = Span { start: @length, length: moving.end() + rest_time - @length }
  @footage.add(smil.during(whole, @compose(Shot { view, picture, card: words })))
  @length = whole.end()
  @stack = after
  @view = view
}

fn Reel.while_marked(self, span: Span, content: Html) -> Html {
  if @marks.is_empty() { "" } else { smil.during(span, content) }
}

// Draws the paper as it moves, and as it rests after that.
fn Reel.animate(self, scene: Scene, after: [Silhouette], moving: Span) -> (Camera, Html) {
  match scene.change {
    :swung(motion) => {
      flap = Flight(motion)
      view = Camera.framing(flap.reach())
      landed = smil.during(moving.then(rest_time), stage.stack(view, after, @plan))
      flying = smil.during(moving, flap.draw(view, moving, @plan))
      (view, "{flying}{flap.draw_marks(view, moving, @marks, scene.before)}{landed}")
    }
    :snipped(snip) => {
      view = Camera.framing(table_corners(scene.before))
      scraps = Fall(view, snip, scene.after)
      whole = Span { ..moving, length: moving.length + rest_time }
      picture = smil.during(whole, scraps.draw(moving, after, @plan))
      (view, "{picture}{scraps.draw_marks(moving, @marks)}")
    }
  }
}

fn Reel.finish(edit self, take last: Shot, facets: [Facet], repeats: Bool) {
  last.picture.add(dots.at_rest(last.view, @marks, facets))
  @footage.add(smil.from_then_on(@length, @compose(last)))
  @footage.add(smil.clock(@length + ending_time, repeats))
}

// The start of the next shot, while the camera moves into place.
fn Reel.gliding(self) -> Span { Span { start: @length, length: glide_time } }

fn Reel.compose(self, shot: Shot) -> Html {
  var table: Html = "{stage.grid(shot.view)}{shot.picture}", rulers = stage.rulers(shot.view)
  if @view is some(earlier) and earlier != shot.view {
    table = smil.glide(@gliding(), earlier, shot.view, table)
    rulers = smil.from_then_on(@gliding().end(), rulers)
  }

  "{table}{rulers}{shot.card.draw(@plan)}"
}

fn opened_sheet(done: Lesson, pattern: [Crease]) -> Shot {
  facets = done.paper.facets
  view = Camera.framing(table_corners(facets))

  // It's drawn as one piece, so that no facet's edge lies under a crease's dashes.
  sheet = Facet { ..facets[0], shape: Shape { tiles: facets.flat_map(facet => facet.shape.tiles) } }
  Shot {
    view,
    picture: "{stage.stack(view, silhouettes([sheet]), done.plan)}{stage.crease_pattern(view, pattern, sheet.placement)}",
    card: Card {
      heading: "Opened out",
      caption: "The sheet, with its creases and cuts",
      detail: "{wording.account(done.paper)}.",
      figure: card.crease_key(),
    },
  }
}

// `move` is what was tried, if it's a step whose points were found.
fn refusal_shot(done: Lesson, heading: Str, caption: Str, move: Move?, why: Refusal) -> Shot {
  facets = done.paper.facets
  reach = move.map(found => guide.reach(found, facets)) else table_corners(facets)
  view = Camera.framing(reach + why.places())
  aim: Html = if move is some(found) { guide.draw(view, found, facets) } else { "" }
  Shot {
    view,
    picture: Html.join([
      stage.stack(view, silhouettes(facets), done.plan),
      stage.obstacle(view, why),
      aim,
    ]),
    card: Card {
      heading,
      caption,
      detail: "This can't be done: {why.reason()}.",
      is_warning: true,
    },
  }
}
