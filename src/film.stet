// Puts a lesson together as one SVG.
import markup
import ./camera { Camera }
import ./card { Card }
import ./creases { Crease }
import ./facet { Facet, table_corners }
import ./lesson { Lesson, Move }
import ./plan { Step }
import ./refusal { Refusal }
import ./shape { Shape }
import ./stage
import ./wording

const style: Html = embed "style.html"

pub fn write(done: Lesson) -> Text {
  last = match done.ending {
    :opened(_, pattern) => opened_sheet(done, pattern)
    :refused(step, move, why) => refused_step(done, step, move, why)
  }

  picture: Html = """
    <svg xmlns='http://www.w3.org/2000/svg' viewBox='0 0 960 640'>
    <title>{done.plan.title}</title>
    {style}<svg width='960' height='640'><rect class='mat' width='960' height='640'/>
    {stage.grid(last.view)}{last.picture}{stage.rulers(last.view)}{last.card.draw(done.plan)}
    </svg></svg>

    """
  picture.xml()
}

// What's on the stage and the card while the camera is in one place.
data Shot { view: Camera, picture: Html, card: Card }

fn opened_sheet(done: Lesson, pattern: [Crease]) -> Shot {
  facets = done.paper.facets
  view = Camera.framing(table_corners(facets))

  // It's drawn as one piece, so that no facet's edge lies under a crease's dashes.
  sheet = Facet { ..facets[0], shape: Shape { tiles: facets.flat_map(facet => facet.shape.tiles) } }
  Shot {
    view,
    picture: "{stage.stack(view, [sheet], done.plan)}{stage.crease_pattern(view, pattern, sheet.placement)}",
    card: Card {
      heading: "Opened out",
      caption: "The sheet, with its creases and cuts",
      detail: "{wording.account(done.paper)}.",
      figure: card.crease_key(),
    },
  }
}

fn refused_step(done: Lesson, step: Step, move: Move, why: Refusal) -> Shot {
  facets = done.paper.facets
  view = Camera.framing(table_corners(facets))
  Shot {
    view,
    picture: "{stage.stack(view, facets, done.plan)}{stage.obstacle(view, why)}",
    card: Card {
      heading: "Step {done.scenes.size + 1} is refused",
      caption: wording.caption(step, move),
      detail: "This can't be done: {why.reason()}.",
      is_warning: true,
    },
  }
}
