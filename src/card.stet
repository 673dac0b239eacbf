// The card of words beside the stage. Its coordinates start at the left edge of its text.
import markup
import unicode
import unicode/wrapping
import ./creases { Kind }
import ./facet { Face }
import ./plan { Plan }
import ./stage

pub const width = 264.0

pub data Card {
  heading: Text,
  caption: Text,
  detail: Text,
  figure: Html = "",
  is_warning: Bool = false,
}

// `breadth` is how wide its letters may be, next to those of the plain font in style.html.
data Font { size: F64, breadth: F64 = 1.0 }

const title_font = Font { size: 22.0, breadth: 1.17 }

pub fn Card.draw(self, instructions: Plan) -> Html {
  """
    <g class='card {if @is_warning { "warning" } else { "" }}' transform='translate(668)'>
    <rect class='board' x='-28' width='320' height='640'/>
    <g class='title'>{paragraph(instructions.title, top: 26.0, height: 60.0, font: title_font)}</g>
    <text class='heading' y='122'>{@heading}</text>
    {paragraph(@caption, top: 132.0, height: 104.0, font: Font { size: 20.0 })}
    <g class='detail'>{paragraph(@detail, top: 244.0, height: 76.0, font: Font { size: 14.0 })}</g>
    {@figure}{swatch(instructions, :front, 0)}{swatch(instructions, :back, 90)}</g>
    """
}

fn swatch(instructions: Plan, face: Face, x: Int) -> Html {
  """
    <rect class='paper' x='{x}' y='596' width='16' height='16' fill='{instructions.color(face)}'/>
    <text class='label' x='{x + 24}' y='609'>{face.name}</text>
    """
}

pub fn crease_key() -> Html {
  var key: Html = ""
  for i, kind in Kind.all {
    y = 350 + 30 * i
    key.add(stage.haloed("M0,{y}h70", "crease {kind.name}"))
    key.add("<text class='label' x='90' y='{y + 4}'>{kind.name} crease</text>")
  }

  key
}

// Wraps the text, in a smaller font if that's what it takes to fit.
fn paragraph(text: Str, top: F64, height: F64, font: Font) -> Html {
  var fitted = font
  while not fits(wrap(text, fitted), fitted, height) { fitted.size *= 0.9 }

  var rows: Html = ""
  for i, row in wrap(text, fitted) {
    y = top + fitted.size * (1.0 + line_spacing * F64(i))
    rows.add("<text y='{y.round_to(1)}' font-size='{fitted.size.round_to(1)}'>{row}</text>")
  }

  rows
}

const line_spacing = 1.28

// A word that's too wide is shrunk this far, and after that it's split. In a language that's
// written without spaces, a whole sentence is one word.
const smallest_whole_word = 15.0

fn wrap(text: Str, font: Font) -> List<Text> {
  rows = wrapping.at_spaces(text, width, word => font.measure(word))
  if font.size > smallest_whole_word { rows } else { rows.flat_map(row => split(row, font)) }
}

fn split(text: Str, font: Font) -> List<Text> {
  var rows = List<Text>(), row = ""
  for letter in unicode.graphemes(text) {
    if not row.is_empty() and font.measure("{row}{letter}") > width {
      rows.push(row)
      row = ""
    }

    row += letter
  }

  rows + [row]
}

fn fits(rows: [Text], font: Font, height: F64) -> Bool {
  F64(rows.size) * font.size * line_spacing <= height
    and rows.all(row => font.measure(row) <= width)
}

// A letter with an accent is as wide as it is without.
fn Font.measure(self, text: Str) -> F64 {
  unicode.nfd(text).char_list().sum(letter_width) * @size * @breadth
}

// As a part of the font's size. The viewer chooses the font, so these are generous guesses.
fn letter_width(letter: Char) -> F64 {
  if unicode.char_width(letter) == 0 { return 0.0 }

  match letter {
    ' ' | '\'' | '’' | ',' | '.' | 'i' | 'j' | 'l' => 0.3
    '!' | '(' | ')' | '-' | ':' | ';' | 'I' | 'f' | 't' => 0.36
    'c' | 'r' | 's' | 'v' | 'x' | 'y' | 'z' => 0.5
    '%' | '@' | 'M' | 'W' => 1.05
    '&' | 'm' | 'φ' | 'ψ' | 'ω' | 'ж' | 'м' | 'ф' | 'ш' | 'щ' | 'ъ' | 'ы' | 'ю' => 0.88
    'A'..='Z' | 'w' => 0.8
    '!'..='~' | 'α'..='ω' | 'а'..='я' => 0.6
    '\u{590}'..='\u{9ff}' | '\u{e00}'..='\u{eff}' => 0.8  // from Hebrew to Bengali, Thai and Lao
    else => 1.25
  }
}

test "a long caption shrinks, and loses no word" {
  drawn = paragraph("fold ".repeat(100), 0.0, 100.0, Font { size: 20.0 })
  expect drawn.text().count("fold") == 100 and not drawn.text().contains("font-size='20'")
}

test "a caption with no spaces is wrapped, and can still be read" {
  caption = each("紙を半分に折って、角を合わせます。", "พับกระดาษครึ่งหนึ่งแล้วรีดรอยพับ").repeat(3)
  drawn = paragraph(caption, 0.0, 104.0, Font { size: 20.0 }).text()
  sizes = drawn.split_text("font-size='").filter_map(rest => rest.cut('\'').0.to_float())
  expect sizes.size > 1 and sizes.all(size => size >= 10.0)
  expect wrap(caption, Font { size: 10.0 }).join("") == caption
}

test "a long word is shrunk rather than split" {
  title = "Weihnachtssternfaltanleitung"
  expect paragraph(title, 0.0, 60.0, title_font).text().contains(title)
}
