// Measures a card's rows by the widths that Chromium gives their letters in the Liberation fonts.

// In hundredths of the font's size, rounded up.
const bold_serif: List<(Text, Int)> = [
  (" ,.", 25),
  ("'il", 30),
  ("!-fjt", 35),
  ("Is", 40),
  ("cerzé", 45),
  ("0123456789?Jagovxy", 50),
  ("Sbdhknpqu", 60),
  ("FP", 65),
  ("BELTZÉ", 70),
  ("ACDNRUVXYwæωж", 75),
  ("GHKOQю", 80),
  ("&mшщ", 85),
  ("@M%W紙—", 100),
  ("ШЩЮ", 115),
  ("😀", 125),
]

const sans: List<(Text, Int)> = [
  ("'ijl", 25),
  (" !,.Ift", 30),
  ("-r", 35),
  ("Jcksvxyz", 50),
  ("0123456789?Labdeghnopqué", 60),
  ("FTZ", 65),
  ("&ABEKPSVXYÉж", 70),
  ("CDHNRUwю", 75),
  ("GOQω", 80),
  ("Mmшщ", 85),
  ("%æ", 90),
  ("WШЩ", 95),
  ("@Ю紙—", 105),
  ("😀", 125),
]

// Each row is within the card's margins, and no letter is lost.
fn expect_fit(drawn: Str, text: Str, font: [(Text, Int)]) {
  var shown = ""
  for row in drawn.split_text("font-size='").list()[1..] {
    (digits, some(rest)) = row.cut_text("'>") else panic("a row has a size")
    letters = rest.cut('<').0.replace("&amp;", "&").replace("&#39;", "'")
    hundredths = letters.char_list().sum(letter => {
      font.first_where(((alike, _)) => alike.char_list().has(letter))?.1 else panic("it's listed")
    })

    expect F64(hundredths) / 100.0 * (digits.to_float() else panic("it's a number")) <= 270.0
    shown += letters
  }

  expect shown.replace(" ", "") == text.replace(" ", "")
}

// The text is both the title and the caption.
fn expect_card_fits(text: Str) {
  drawn = Card { heading: "", caption: text, detail: "" }.draw(Plan { title: text }).text()
  (title, some(rest)) = drawn.cut_text("class='heading'") else panic("a card has a heading")
  expect_fit(title, text, bold_serif)
  expect_fit(rest.cut_text("class='detail'").0, text, sans)
}

test "a title in capitals keeps its end" {
  expect_card_fits(each("HOMEMADE WONTON WRAP", "SNOWMAN CARD FOR MOM"))
}

type Repeats = Int where 0 <= it <= 12

test "any letters fit, in words of any length" (runs: [(u8, Repeats, Bool); 8]) {
  alphabet = sans.flat_map(((alike, _)) => alike.char_list())
  var text = ""
  for (letter, repeats, ends_word) in runs {
    text += "{alphabet[Int(letter) % alphabet.size]}".repeat(repeats)
    if ends_word { text += " " }
  }

  expect_card_fits(text)
}
