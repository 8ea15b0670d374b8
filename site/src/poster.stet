// Paints a pattern and its fortune as a picture to keep.
import browser
import ./brush { Brush, brush_for }
import ./findings { Finding }
import ./fortune { headlines, title_backing }
import ./mirrors { Sight, paint_kaleidoscope }
import ./story { prophecy, title }
import ./transcript { sourced_note }

const serif = `"Iowan Old Style", "Palatino Linotype", Palatino, Georgia, "Liberation Serif", serif`
const width = 600.0
const text_width = 500.0
const footer = "A work of fiction, from A Kaleidoscope of Somedays"

// The poster is as tall as its words need, which isn't known until they've been laid out once.
pub fn poster_of(sight: Sight) -> HTMLCanvasElement? {
  pattern = new_canvas(1200, 1200)
  paint_kaleidoscope(pattern, new_canvas(0, 0), sight)
  height = paint_words(try brush_for(new_canvas(1200, 1), width), sight)

  poster = new_canvas(1200, (2.0 * height).to_int_clamped(1, 4000))
  brush = try brush_for(poster, width)
  brush.box(0, 0, width, height, "#120e24")
  brush.glow(300, 290, 420, "#5a3fc0")
  brush.pen.draw_image(pattern, 50, 40, 500, 500)
  _ = paint_words(brush, sight)
  poster
}

fn new_canvas(pixels_across: Int, pixels_down: Int) -> HTMLCanvasElement {
  canvas = document.create_element("canvas")
  canvas.width = pixels_across
  canvas.height = pixels_down
  canvas
}

// Returns the height at which the poster ends.
fn paint_words(brush: Brush, sight: Sight) -> F64 {
  var y = 568.0
  write(brush, edit y, title(sight.choices), 36, "#f7efe2")
  if title_backing(sight.choices) is some(finding) { write_note(brush, edit y, finding) }
  for finding in headlines(sight.choices) {
    y += 14.0
    write(brush, edit y, prophecy(finding), 20, "#e3bc72", slant: "italic")
    write_note(brush, edit y, finding)
  }

  y += 24.0
  write(brush, edit y, footer, 12, "#8f86ab")
  y + 30.0
}

fn write_note(brush: Brush, edit y: F64, finding: Finding) {
  write(brush, edit y, sourced_note(finding), 12, "#b3a9cc")
}

// Writes centered lines below `y`, and moves it down past them.
fn write(brush: Brush, edit y: F64, text: Str, size: F64, color: Str, slant: Str = "normal") {
  pen = brush.pen
  pen.font = "{slant} {size}px {serif}"
  pen.fill_style = color
  pen.text_align = :center
  pen.text_baseline = :top
  for line in wrapped(pieces_of(text), words => pen.measure_text(words).width <= text_width) {
    pen.fill_text(line, width / 2.0, y)
    y += 1.35 * size
  }
}

fn words_of(text: Str) -> List<Text> { text.split(' ').list().map(word => Text(word)) }

// Only a text's last line is ever short, so its last two words stay together.
fn pieces_of(text: Str) -> List<Text> {
  words = words_of(text)
  words[..words.size - 2].list() + [words[words.size - 2..].join(" ")]
}

// A line breaks only between pieces.
fn wrapped(pieces: [Text], fits: fn(Str) -> Bool) -> List<Text> {
  var lines = List<Text>()
  for piece in pieces {
    if edit lines.last() is some(line) and fits("{line} {piece}") {
      line.add(" {piece}")
    } else {
      lines.push(piece)
    }
  }

  lines
}

expect wrapped(words_of("a day by the sea"), line => line.size <= 6) == ["a day", "by the", "sea"]
