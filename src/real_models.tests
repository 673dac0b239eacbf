// Traditional models, from start to end. What's expected was worked out by hand from each model's
// folds, and not taken from the program, since it and a model of paper can share a mistake.
import ./facet { Face }
import ./geometry { Point, Segment, distance }
import ./lesson { Lesson }
import ./outline
import ./shape { Shape }
import ./testing/plans { check_rules, example, examples, follow }
import ./wording
import ./words { Words }

fn folded(text: Str) -> Lesson {
  done = follow(text)
  check_rules(done)
  done
}

fn finished(text: Str) -> Lesson {
  done = folded(text)
  expect done.ending is :opened(_, _)
  done
}

fn points(text: Str) -> List<Point> {
  var input = Words(text), found = List<Point>()
  while not input.is_empty() { found.push(input.point()) }
  found
}

// The places below are written to a tenth of a millimeter.
fn is_about(a: Point, b: Point) -> Bool { distance(a, b) < 0.1 }

fn are_about(found: [Point], expected: [Point]) -> Bool {
  found.size == expected.size and expected.all(one => found.any(other => is_about(one, other)))
}

// A pin through the finished model meets these layers, from the top down. Each is given by the side
// that's up, and by where the pin's hole is in the opened sheet.
fn expect_pin(done: Lesson, at: Str, layers: Str) {
  place = points(at)[0]
  stack = done.last_stack()
  pile = stack.filter(facet => facet.on_table().contains(place)).reversed()
  expected = layers.replace("\n", " ").split(';').map(layer => layer.trim().cut(' '))
  expect pile.map(facet => facet.face) == expected.filter_map(((face, _)) => Face.from_name(face))
  for i, facet in pile {
    expect is_about(facet.placement.inverse().apply(place), points(expected[i].1 else "")[0])
  }
}

// Each crease is given by its two ends.
fn expect_creases(done: Lesson, valleys: Str, mountains: Str) {
  :opened(_, creases) = done.ending else panic("the model was finished")
  for (kind, text) in [("valley", valleys), ("mountain", mountains)] {
    found = creases.filter(crease => crease.kind.name == kind)
    expected = text.split(';').filter(ends => not ends.is_blank()).map(ends => points(ends))
    expect found.size == expected.size
    for ends in expected {
      expect found.any(crease => are_about(ends_of(crease.along), ends))
    }
  }
}

fn ends_of(segment: Segment) -> List<Point> { [segment.from, segment.to] }

// The opened sheet's outer edge, and the edge of each hole.
fn edges(done: Lesson) -> List<List<Point>> {
  outline.loops(Shape { tiles: done.paper.facets.flat_map(facet => facet.shape.tiles) })
}

const typed_cup = """
  sheet polygon 0,-100 100,0 0,100 -100,0
  fold 0,-100 to 0,100
  fold 100,0 to -41.42,58.58
  fold -100,0 to 41.42,58.58
  fold top 1 at 0,100 to 0,17.16
  flip
  fold 0,100 to 0,17.16
  """

const typed_dart = """
  sheet rectangle 210 297
  fold -105,148.5 to 0,43.5
  fold 105,148.5 to 0,43.5
  fold -105,43.5 to 0,0
  fold 105,43.5 to 0,0
  fold -50,0 to 50,0
  fold top flap at 100,-140 along 20,0 20,100
  fold bottom flap at 100,-140 along 20,0 20,100 behind
  """

test "the cup has a point turned down on each side of its crossed corners" {
  // The example finds its corners by one more crease, which halves the front's right corner.
  (text, guide) = each((typed_cup, ""), (example("cup"), "100,0 -41.4,-58.6"))
  cup = finished(text)
  expect_pin(
    cup,
    "0,40",
    """
      front 0,77.2; back 0,40; front 0,-40; back 57.6,-16.2; front 57.6,16.2;
      back -57.6,-16.2; front -57.6,16.2; back 0,-77.2
      """,
  )
  expect_creases(cup, valleys: "-100,0 100,0; 17.2,0 41.4,58.6; -17.2,0 -41.4,58.6", mountains: """
    17.2,0 41.4,-58.6; -17.2,0 -41.4,-58.6; -41.4,58.6 41.4,58.6; -41.4,-58.6 41.4,-58.6;
    {guide}
    """)
}

test "the dart has four layers in each wing and eight in its body, creased first or not" {
  dart = finished("{each("", "fold -50,0 to 50,0\nunfold")}\n{typed_dart}")
  expect_pin(
    dart,
    "13.8,60.3",
    """
      back -43.8,67.6; front -80.9,104.7; back -88.2,122.3; front -26.2,60.3;
      back -13.8,60.3; front -88.2,134.7; back -72.1,95.9; front -52.6,76.4;
      back 52.6,76.4; front 72.1,95.9; back 88.2,134.7; front 13.8,60.3;
      back 26.2,60.3; front 88.2,122.3; back 80.9,104.7; front 43.8,67.6
      """,
  )
}

test "the marked dart has each wing's corner on its keel" {
  dart = finished(example("dart"))
  corners = dart.marks.last_items(2).filter_map(mark => mark.position(dart.scenes[6].after))
  expect corners.size == 2 and corners.all(at => is_about(at, points("0,-148.5")[0]))
  expect_pin(dart, "10,-140", "front -95,-140; back -10,-140; front 10,-140; back 95,-140")
}

test "the snowflake has twelve wedges, three rings of six holes, and one in the middle" {
  snowflake = finished(example("snowflake"))
  expect_pin(
    snowflake,
    "30@80",
    """
      back 30@-140; front 30@140; back 30@100; front 30@-100; back 30@-20; front 30@20;
      back 30@40; front 30@-40; back 30@-80; front 30@80; back 30@160; front 30@-160
      """,
  )
  expect edges(snowflake).size == 1 + 19
}

test "the wrapper has its corners rolled up inside it" {
  expect_pin(
    finished(example("wrapper")),
    "15,68",
    """
      back 15,102; back 15,-8; front 15,-112; front -125,-8; front 95,-8; back 125,-8;
      back 95,-42; back 15,-78; front 15,-42; front 15,68
      """,
  )
}

test "the torn card shows the corner of its back page, and the spine there" {
  expect folded(example("torn")).ending is :refused(_, _, :would_tear([held], [rip]))
    and are_about(outline.loops(held)[0], points("0,-80 60,-80 0,-20"))
    and are_about(ends_of(rip), points("0,-80 0,-20"))
}

test "the trapped flap shows the one that lies over it" {
  expect folded(example("trapped")).ending is :refused(_, _, :blocked([cover]))
    and are_about(outline.loops(cover)[0], points("0,-60 60,-60 60,60 0,60"))
}

const diamond = "sheet polygon 0,-100 100,0 0,100 -100,0"

test "a newspaper hat has a brim on each side" {
  hat = finished("""
    sheet rectangle 200 280
    fold 0,140 to 0,-140
    fold -100,0 to 100,0
    unfold
    fold -100,0 to 0,-100
    fold 100,0 to 0,-100
    fold top 1 at 0,-140 to 0,-60
    flip
    fold 0,-140 to 0,-60
    """)
  expect_pin(
    hat,
    "-30,-70",
    """
      front 30,-130; back 30,-70; front 30,70; back 70,30; front 70,-30; back 30,130
      """,
  )
  expect_creases(
    hat,
    valleys: "-100,0 100,0; 0,0 0,-140; 0,0 100,-100; 0,0 -100,-100",
    mountains: "0,0 0,140; 0,0 100,100; 0,0 -100,100; -100,100 100,100; -100,-100 100,-100",
  )
}

test "a samurai helmet has its brim over its horns" {
  helmet = finished("""
    {diamond}
    fold -100,0 to 100,0
    unfold
    fold 0,100 to 0,-100
    fold -100,0 to 0,-100
    fold 100,0 to 0,-100
    fold top flap at -10,-80 along -50,-50 50,-50
    fold top flap at 10,-80 along -50,-50 50,-50
    fold top flap at -3,-10 along 0,-50 -20,-20
    fold top flap at 3,-10 along 0,-50 20,-20
    fold top 1 at 0,-100 to 0,-20
    fold top 2 at 0,-55 along -50,-50 50,-50
    fold 0,-100 to 0,0 behind
    """)
  expect_pin(
    helmet,
    "10,-45",
    """
      front 10,55; back 10,65; front 10,75; back 61.2,-0.8; front 61.2,0.8; back 55,10;
      front 55,-10; back 45,-10; front 45,10; back 10,45; front 10,-45; back 10,-55
      """,
  )
}

test "a glider's nose locks over its corners, and each wing takes its own layers" {
  glider = finished("""
    sheet rectangle 200 300
    fold -100,0 to 100,0
    unfold
    fold -100,150 to 0,50
    fold 100,150 to 0,50
    fold 0,150 to 0,-110
    fold -100,20 to 0,-80
    fold 100,20 to 0,-80
    fold top {each("2", "flap")} at 0,-110 to 0,-50
    fold -100,-100 to 100,-100 behind
    fold top flap at 90,-140 along 20,0 20,-100
    fold bottom flap at 90,-140 along 20,0 20,-100 behind
    """)
  expect_pin(
    glider,
    "5,-70",
    """
      back 35,-70; back 40,115; front 35,110; back 90,55; front 95,60; front 90,-15;
      back 20,145; front 5,130; back 90,15; front 90,25; back 5,110; front 40,145; front 5,-70;
      back -5,-70; back -40,145; front -5,110; back -90,25; front -90,15; back -5,130; front -20,145;
      back -90,-15; back -95,60; front -90,55; back -35,110; front -40,115; front -35,-70
      """,
  )
}

test "a fortune teller has its corners folded in on both sides" {
  teller = finished("""
    sheet square 200
    fold 100,100 to 0,0
    fold -100,100 to 0,0
    fold -100,-100 to 0,0
    fold 100,-100 to 0,0
    flip
    fold 100,0 to 0,0
    fold 0,100 to 0,0
    fold -100,0 to 0,0
    fold 0,-100 to 0,0
    fold 0,50 to 0,-50
    unfold
    fold -50,0 to 50,0
    """)
  expect_pin(
    teller,
    "30,10",
    """
      back 90,70; front 30,10; back 70,10; front 90,30;
      back -90,30; front -70,10; back -30,10; front -90,70
      """,
  )
}

test "a samosa winds around its first corner" {
  samosa = finished("""
    sheet polygon 0,0 150,0 150,50 0,50
    fold 0,0 to 50,50
    fold 0,50 to 100,50
    fold 50,50 to 100,0
    fold 50,0 to 150,0
    fold 100,0 to 150,50
    """)
  expect_pin(
    samosa,
    "140,40",
    """
      back 110,10; back 60,40; back 10,10; front 40,40; front 90,10; front 140,40
      """,
  )
  expect_creases(
    samosa,
    valleys: "0,50 50,0; 50,0 50,50; 50,0 100,50; 100,0 100,50; 100,50 150,0",
    mountains: "",
  )
}

test "paper dolls are pleated, and hold hands" {
  dolls = finished("""
    sheet polygon 0,0 180,0 180,80 0,80
    fold 180,0 along 30,0 30,1
    fold top 1 at -100,40 along 0,0 0,1
    fold top 1 at 100,40 along 30,0 30,1
    fold top flap at -50,40 along 0,0 0,1
    fold top flap at 50,40 along 30,0 30,1
    snip 8,81 8,55 31,55 31,81
    snip 31,45 8,45 20,-1 31,-1
    """)
  expect_pin(
    dolls,
    "4,50",
    """
      back 176,50; front 124,50; back 116,50; front 64,50; back 56,50; front 4,50
      """,
  )
  expect_creases(
    dolls,
    valleys: "30,45 30,55; 90,45 90,55; 150,45 150,55",
    mountains: "60,0 60,80; 120,0 120,80",
  )
  expect edges(dolls).size == 1
}

test "one cut makes a five-pointed star from a circle" {
  star = finished("""
    sheet circle 200
    fold 0,-1 to 0,1
    fold 50@10 along 0,0 100@36
    fold 50@50 along 0,0 100@72
    fold 50@170 along 0,0 100@144 behind
    fold 50@130 along 0,0 100@108 behind
    trim 99@90 along 90@72 34@108
    """)
  expect_pin(
    star,
    "20@80",
    """
      back 20@64; front 20@-64; back 20@-8; front 20@8; back 20@-80;
      front 20@80; back 20@-152; front 20@152; back 20@136; front 20@-136
      """,
  )
  expect edges(star) is [edge]
    and are_about(edge, points("90@0 34@36 90@72 34@108 90@144 34@180 90@216 34@252 90@288 34@324"))
}

test "each example ends as it should" {
  endings = examples.map(((name, bytes)) => {
    done = follow(bytes.utf8() else panic("an example is text"))
    check_rules(done)
    ending = if done.ending is :refused(_, _, why) {
      why.reason()
    } else {
      wording.account(done.paper)
    }

    "{name}: {ending}"
  })

  expect endings.join("\n") == """
    cup.fold: 100% of the sheet is in 10 facets, and 0% in 0 scraps
    dart.fold: 100% of the sheet is in 12 facets, and 0% in 0 scraps
    snowflake.fold: 25.28% of the sheet is in 12 facets, and 74.72% in 72 scraps
    torn.fold: the sheet would tear where the flap is joined to a layer that's held down
    trapped.fold: the flap would pass through 1 layer
    wrapper.fold: 100% of the sheet is in 16 facets, and 0% in 0 scraps
    """
}
