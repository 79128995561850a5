// A child's capitals, drawn as pen strokes so that they look the same on every device.
import ./felt { jitter }

// Each letter is 14 tall, and its path is relative to its top left corner.
table glyph(letter: Char) -> (F64, Str)? {
  'A'  => (10.0, "m0 14l5 -14l5 14m-8.5 -4l7 -0.6")
  'B'  => (9.0, "m0.5 14v-14c9 -1 9 6 1 6.5c10 -0.5 10 8 -1 7.5")
  'C'  => (9.5, "m9 2c-11 -8 -13 18 0.5 10.5")
  'D'  => (9.5, "m0.5 14v-14c12 0 12 14 0 14")
  'E'  => (8.5, "m8 0l-7.5 0.4v13.6l8 -0.4m-8 -6.6l6 -0.3")
  'F'  => (8.0, "m8 0l-7.5 0.4v13.6m0 -7l6 -0.3")
  'G'  => (10.5, "m9 1.5c-11 -6 -12 15 -2 12.3q3 -1 3 -5.8h-4.5")
  'H'  => (9.0, "m0.5 0v14m8 -14v14m-8 -6.5l8 -0.6")
  'I'  => (2.0, "m1.2 0l-0.4 14")
  'J'  => (7.5, "m7 0v9c0 7 -7 6 -7 1")
  'K'  => (9.0, "m0.5 0v14m7.5 -14l-7 7.5l8 6.5")
  'L'  => (7.5, "m0.5 0v14l7 -0.4")
  'M'  => (12.0, "m0 14l1.5 -14l4.5 9l4.5 -9l1.5 14")
  'N'  => (9.5, "m0.5 14v-14l8.5 14v-14")
  'O'  => (11.0, "m6 0c-8 0 -8 14 -0.5 14s7.5 -14 -1 -13.6")
  'P'  => (8.5, "m0.5 14v-14c11 -1 11 9 0 8")
  'Q'  => (11.0, "m6 0c-8 0 -8 14 -0.5 14s7.5 -14 -1 -13.6m1.5 9l5 6")
  'R'  => (9.0, "m0.5 14v-14c10 -1 10 8 1 7.5l7.5 6.5")
  'S'  => (8.5, "m8 1.5c-7 -4 -11 3.5 -4 5.2s5 10.5 -4 5.8")
  'T'  => (10.0, "m0 0.5l10 -0.6m-5 0.3v14")
  'U'  => (9.5, "m0.5 0v8c0 8 8.5 8 8.5 0v-8")
  'V'  => (10.0, "m0 0l5 14l5 -14")
  'W'  => (14.0, "m0 0l3.5 14l3.5 -10l3.5 10l3.5 -14")
  'X'  => (9.0, "m0 0l9 14m0 -14l-9 14")
  'Y'  => (9.0, "m0 0l4.5 7l4.5 -7m-4.5 7v7")
  'Z'  => (9.0, "m0 0.3l9 -0.3l-9 14l9 -0.3")
  '.'  => (2.0, "m1 13.8h0.1")
  ','  => (2.0, "m1.5 13l-1.5 3.5")
  '’'  => (1.5, "m1.3 -1l-1 3.5")
  '!'  => (2.5, "m1.6 0l-0.4 9.5m0 4.3h0.1")
  '?'  => (8.0, "m0 2.5c3 -6 12 0 5 4q-1.5 1 -1.5 3m0 4.3h0.1")
  ' '  => (4.0, "")
  else => none
}

const spacing = 3.6

// The lines of some writing, as one path that's centered on the origin.
pub data Writing { path: Text, width: F64, height: F64 }

pub fn write(words: Str) -> Writing {
  lines = words.upper_ascii().lines().map(glyphs)
  height = F64(lines.size) * 21.0 - 7.0
  var path = "", widest = 0.0
  for row, line in lines {
    width = line.sum(letter => letter.0 + spacing) - spacing
    widest = max(widest, width)
    var x = -width / 2.0
    for i, (advance, strokes) in line {
      y = F64(row) * 21.0 - height / 2.0 + jitter(i + row * 7) * 0.8
      path.add("M{x.to_fixed(1)} {y.to_fixed(1)}{strokes}")
      x += advance + spacing
    }
  }

  Writing { path, width: widest, height }
}

fn glyphs(line: Str) -> List<(F64, Text)> {
  var found = List<(F64, Text)>()
  for letter in line.chars {
    (advance, strokes) = glyph(letter) else panic("she hasn't learned that letter")
    found.push((advance, strokes))
  }

  found
}

pub view Words(words: Str, x: F64, y: F64, scale: F64) {
  <path d={write(words).path} transform="translate({x} {y}) scale({scale})" stroke-width="2"/>
}

expect write("hi\nthere").height == 35.0
expect write("hi").width.is_near(14.6, 1e-9)
