// Handwriting made of pen strokes, so that the sheet looks the same whatever fonts a viewer has.
// The hand writes only in lower case.
import markup
import ./canvas { Box, Canvas, Pen, Point, number, pair, point }

// In a glyph, the baseline is at 0, small letters reach up to -10 and tall ones to -16.
data Glyph { char: u8, width: F64, strokes: Str }

fn glyph(char: u8, width: F64, strokes: Str) -> Glyph { Glyph { char, width, strokes } }

const tall_letter = 16.0
const letter_spacing = 3.0

const glyphs: List<Glyph> = [
  glyph(' ', 5, ""),
  glyph('a', 9, "M8-8C6-11 1-10 0-5C0 1 6 1 8-5M8-10V-2Q8 0 10 0"),
  glyph('b', 8, "M0-16V0M0-6C2-12 8-11 8-5C8 1 2 1 0-2"),
  glyph('c', 7, "M7-8C5-12 0-10 0-5C0 1 5 1 8-2"),
  glyph('d', 9, "M8-8C6-11 1-10 0-5C0 1 6 1 8-5M8-16V-2Q8 0 10 0"),
  glyph('e', 8, "M0-5C4-4 8-6 7-8C6-12 0-10 0-5C0 1 5 1 8-2"),
  glyph('f', 6, "M7-15C5-17 2-16 2-12V2M-1-9H6"),
  glyph('g', 8, "M8-8C6-11 1-10 0-5C0 1 6 1 8-5M8-10V2C8 8 2 7 0 4"),
  glyph('h', 8, "M0-16V0M0-6C2-11 7-12 7-7V0"),
  glyph('i', 2, "M1-10V0M1-14v-.4"),
  glyph('j', 4, "M3-10V3Q3 7-1 6M3-14v-.4"),
  glyph('k', 8, "M0-16V0M7-10L0-4M3-6L8 0"),
  glyph('l', 3, "M1-16V-3Q1 0 3 0"),
  glyph('m', 13, "M0-10V0M0-6C2-11 6-12 6-7V0M6-6C8-11 12-12 12-7V0"),
  glyph('n', 8, "M0-10V0M0-6C2-11 7-12 7-7V0"),
  glyph('o', 8, "M4-10C-1-10-2 0 4 0C9 0 10-10 3-10"),
  glyph('p', 8, "M0-10V6M0-6C2-12 8-11 8-5C8 1 2 1 0-2"),
  glyph('q', 9, "M8-8C6-11 1-10 0-5C0 1 6 1 8-5M8-10V6L10 4"),
  glyph('r', 6, "M0-10V0M0-5Q2-11 6-10"),
  glyph('s', 7, "M6-9C3-12-2-8 2-6L5-4C9-1 3 2 0-1"),
  glyph('t', 6, "M2-14V-3Q2 1 6-1M-1-9H6"),
  glyph('u', 9, "M0-10V-4C0 2 6 0 7-5M7-10V-2Q7 0 9 0"),
  glyph('v', 8, "M0-10L4 0Q7-5 8-10"),
  glyph('w', 12, "M0-10L3 0L6-8L9 0Q12-5 12-10"),
  glyph('x', 8, "M0-10L8 0M8-10L0 0"),
  glyph('y', 8, "M0-10V-4C0 2 6 0 7-5M7-10V2C7 8 2 7 0 4"),
  glyph('z', 8, "M0-10H7L0 0H8"),
  glyph('0', 9, "M5-15C-1-15-2 0 4 0C10 0 11-15 4-15"),
  glyph('1', 6, "M0-11L4-15V0"),
  glyph('2', 9, "M0-12C2-17 9-15 8-10C7-6 2-4 0 0H9"),
  glyph('3', 9, "M1-13C6-18 12-11 3-8C12-8 9 4 0-1"),
  glyph('4', 10, "M5-15L0-5H10M7-10V0"),
  glyph('5', 9, "M8-15H2L1-8C12-12 10 4 0-1"),
  glyph('6', 9, "M7-15C0-13-2 0 4 0C10 0 10-11 1-7"),
  glyph('7', 9, "M0-15H9Q4-8 3 0"),
  glyph('8', 9, "M4-8C-2-11 1-15 4-15C8-15 10-11 4-8C-2-5 0 0 4 0C9 0 11-5 4-8"),
  glyph('9', 9, "M8-12C6-18-2-14 0-9C2-5 8-8 8-13Q9-5 5 0"),
  glyph('.', 2, "M1 0v-.5"),
  glyph(',', 2, "M1-1L0 3"),
  glyph(':', 2, "M1 0v-.5M1-8v-.5"),
  glyph('?', 8, "M0-13C3-18 11-14 6-9Q3-7 3-4M3 0v-.5"),
  glyph('\'', 2, "M1-16L0-12"),
  glyph('-', 6, "M0-5H6"),
  glyph('_', 8, "M0 2H8"),
  glyph('/', 6, "M0 2L6-16"),
  glyph('(', 4, "M4-17C-1-12-1-1 4 4"),
  glyph(')', 4, "M0-17C5-12 5-1 0 4"),
  glyph('\{', 6, "M6-17C0-17 6-7 0-7C6-7 0 4 6 4"),
  glyph('}', 6, "M0-17C6-17 0-7 6-7C0-7 6 4 0 4"),
]

fn glyph_for(char: u8) -> read Glyph {
  glyphs.first_where(known => known.char == char.lower_ascii())
    else panic("the sheet's own words have glyphs, and a name goes through `pencilled` first")
}

// Has to be called once on a canvas that's written on.
pub fn define_letters(edit canvas: Canvas) {
  var paths = List<Html>()
  for known in glyphs {
    paths.push("<path id='g{known.char}' d='{known.strokes}'/>\n")
  }

  canvas.add("<defs>\n{paths}</defs>\n")
}

// `size` is the height of a tall letter.
pub fn text_width(text: Str, size: F64) -> F64 {
  text.bytes.sum(char => glyph_for(char).width + letter_spacing) * size / tall_letter
}

// Makes someone's name fit to write. A character without a glyph becomes `?`. A name wider than
// `width` loses its middle, since files' names often differ only at one end.
pub fn pencilled(name: Str, size: F64, width: F64) -> Text {
  var text = ""
  for char in name.chars {
    has_glyph = glyphs.any(known => Char(known.char) == char.lower_ascii())
    text.push_char(if has_glyph { char } else { '?' })
  }

  if text_width(text, size) <= width { return text }

  var fitting = "..."
  for kept in 1..text.size {
    longer = "{text.first_bytes(kept / 2)}...{text.last_bytes(kept - kept / 2)}"
    if text_width(longer, size) > width { break }
    fitting = longer
  }

  fitting
}

// The space that `write_centered` takes.
pub fn text_box(text: Str, center: Point, size: F64) -> Box {
  half = point(text_width(text, size), size * 1.3) / 2
  Box.around([center - half, center + half])
}

// `start` is the left end of the baseline.
pub fn write(edit canvas: Canvas, text: Str, start: Point, size: F64, pen: Pen) {
  scale = size / tall_letter
  var letters = List<Html>(), x = 0.0
  for char in text.lower_ascii().bytes {
    at = point(x, 0) + canvas.wobble(0.7)
    if char != ' ' {
      letters.push("<use href='#g{char}' x='{number(at.x)}' y='{number(at.y)}'/>")
    }

    x += glyph_for(char).width + letter_spacing
  }

  canvas.add("""
    <g role='img' aria-label='{text}' transform='translate({pair(start)}) scale({scale.round_to(3)}) skewX(-9)' fill='none' stroke='{pen.color}' stroke-width='{number(pen.width / scale)}' opacity='{pen.opacity}'>{letters}</g>

    """)
}

pub fn write_centered(edit canvas: Canvas, text: Str, center: Point, size: F64, pen: Pen) {
  write(edit canvas, text, center + point(-text_width(text, size) / 2, size * 0.42), size, pen)
}

// Breaks text at its spaces, into lines of at most `width` unless a single word is wider. A length
// is never parted from its unit.
pub fn wrap(text: Str, size: F64, width: F64) -> List<Text> {
  var lines = List<Text>(), line = ""
  for word in text.words() {
    if line.is_empty() {
      line = word
    } else if word is "m" | "m." or text_width("{line} {word}", size) <= width {
      line.add(" {word}")
    } else {
      lines.push(replace(edit line, word))
    }
  }

  if not line.is_empty() { lines.push(line) }
  lines
}

expect text_width("Ab", 32) == 46
expect wrap("on a tall pole", 16, 85) == ["on a tall", "pole"]
expect wrap("plum blossom", 16, 1) == ["plum", "blossom"]
expect wrap("just 2.5 m apart", 16, 1) == ["just", "2.5 m", "apart"]
expect wrap("", 16, 85).is_empty()
expect text_width("the quick brown fox jumps over a lazy dog 0123456789", 16) > 0
expect pencilled("Zoë & <Co>\n.lion", 16, 300) == "Zo? ? ?Co??.lion"
expect pencilled("my_routines/too-far.lion", 16, 300) == "my_routines/too-far.lion"
expect pencilled("ann (1).lion", 16, 300) == "ann (1).lion"
expect pencilled("answers/of/this/week/ann.lion", 16, 190) == "answers/.../ann.lion"

test "any name can be written in the room that it's given" (name: Text, rounds: u8) {
  expect text_width(pencilled(name.repeat(rounds), 16, 190), 16) <= 190
}
