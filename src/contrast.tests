// Reads a film's style, and checks that what it points at can be seen on the paper.
import colors { Color }
import ./film
import ./testing/plans { follow }
import ./testing/viewer { attribute, color }

// A path or a ring, with the style of each of its classes. `place` is the same if its shape is.
data Stroke { class: Text, place: Text, style: Text }

fn style_of(svg: Str, class: Str) -> Text {
  class.words().filter_map(name => "{(try svg.cut_text("\n.{name} \{").1).cut('}').0};").join("")
}

fn last_picture(svg: Str) -> Str {
  svg.split_text("class='grid'").last() else panic("it has a picture")
}

// All that the film's last picture draws, from the bottom up.
fn strokes(svg: Str) -> List<Stroke> {
  last_picture(svg).split('<').filter_map(tag => {
    class = try attribute(tag, "class")
    place = try (attribute(tag, "d") else attribute(tag, "transform"))
    Stroke { class, place, style: style_of(svg, class) }
  })
}

fn Stroke.property(self, name: Str) -> Str? {
  (try @style.cut_text(" {name}: ").1).cut(';').0.trim()
}

fn Stroke.width(self) -> F64 { @property("stroke-width")?.to_float() else 0.0 }

// From 0 for black to 1 for white, once the ink is laid on that ground.
fn luminance(ink: Color, opacity: F64, ground: Color) -> F64 {
  [
    (0.2126, ink.red(), ground.red()),
    (0.7152, ink.green(), ground.green()),
    (0.0722, ink.blue(), ground.blue()),
  ].sum(((weight, over, under)) => {
    weight * colors.srgb_to_linear((F64(over) * opacity + F64(under) * (1.0 - opacity)) / 255.0)
  })
}

fn Stroke.luminance_on(self, paper: Color) -> F64 {
  luminance(color(@property("stroke")), @property("stroke-opacity")?.to_float() else 1.0, paper)
}

// WCAG's ratio, which has to be 3 for a line in a picture.
fn contrast(one: F64, other: F64) -> F64 { (max(one, other) + 0.05) / (min(one, other) + 0.05) }

// Each stroke of that class stands out from what's beside it: a wider one, or else the paper.
fn expect_visible(steps: Str, class: Str, paper: Color) {
  drawn = strokes(film.write(follow("colors {paper} {paper}\n{steps}")))
  expect drawn.any(one => one.class == class and not one.place.is_empty())
  for i, ink in drawn {
    if ink.class != class { continue }

    under =
      drawn[..i].last_where(one => one.place == ink.place and one.width() >= ink.width() + 3.0)
    beside = under?.luminance_on(paper) else luminance(paper, 1.0, paper)
    expect contrast(ink.luminance_on(paper), beside) >= 3.0
  }
}

const quarters = "sheet square 200\nfold -100,0 to 100,0\nfold 0,100 to 0,-100"

const trapped = """
  sheet rectangle 240 120
  fold -120,0 to 20,0
  fold 120,0 to 0,0
  fold top flap at -20,0 along -50,0 -50,1
  """

test "an obstacle shows on red paper" { expect_visible(trapped, "obstacle", color("red")) }

test "a mountain shows on crimson paper" {
  expect_visible(quarters, "crease mountain", color("crimson"))
}

test "a valley shows on royal blue paper" {
  expect_visible(quarters, "crease valley", color("royalblue"))
}

const torn = "sheet square 200\nfold -100,0 to 100,0\nfold top 1 at 0,100 to 50,50"

test "all that a film points at shows on paper of any color" (red: u8, green: u8, blue: u8) {
  (steps, class) = each(
    (quarters, "crease valley"),
    (quarters, "crease mountain"),
    (trapped, "obstacle"),
    (trapped, "crease valley"),
    ("{torn} behind", "crease mountain"),
    (torn, "obstacle"),
    (torn, "rip"),
    ("sheet square 200\nmark A near 0,90", "obstacle"),
  )
  expect_visible(steps, class, colors.rgb(red, green, blue))
}

test "the key draws each crease as the sheet does" {
  svg = film.write(follow(quarters))
  (sheet, some(card)) = last_picture(svg).cut_text("class='card") else panic("it has a card")
  classes = [sheet, card].map(part => {
    part.split('<')
      .filter(tag => tag.starts_with("path "))
      .filter_map(tag => attribute(tag, "class"))
  })

  expect classes[0].filter(class => class != "paper").sorted() == classes[1].sorted()
}
