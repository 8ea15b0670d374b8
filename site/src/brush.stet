// A few strokes that all the pictures are made of.
import browser
import math { tau }

pub data Brush { pen: CanvasRenderingContext2D }

// Wipes a canvas, and returns a brush for which it's `width` units across.
pub fn brush_for(canvas: HTMLCanvasElement, width: F64) -> Brush? {
  pen = try canvas.get_context("2d")
  pen.reset()
  scale = F64(canvas.width) / width
  pen.scale(scale, scale)
  pen.line_cap = :round
  pen.line_join = :round
  Brush { pen }
}

// An outline is written as in SVG.
pub fn Brush.shape(self, outline: Str, color: Str) {
  @pen.fill_style = color
  @pen.fill(Path2D(outline))
}

pub fn Brush.line(self, outline: Str, color: Str, width: F64) {
  @pen.stroke_style = color
  @pen.line_width = width
  @pen.stroke(Path2D(outline))
}

pub fn Brush.box(self, x: F64, y: F64, width: F64, height: F64, color: Str) {
  @pen.fill_style = color
  @pen.fill_rect(x, y, width, height)
}

pub fn Brush.disc(self, x: F64, y: F64, radius: F64, color: Str) {
  @pen.fill_style = color
  @pen.begin_path()
  @pen.arc(x, y, radius, 0, tau)
  @pen.fill()
}

pub fn Brush.ring(self, x: F64, y: F64, radius: F64, color: Str, width: F64) {
  @pen.stroke_style = color
  @pen.line_width = width
  @pen.begin_path()
  @pen.arc(x, y, radius, 0, tau)
  @pen.stroke()
}

// The color has to be written as #rrggbb, since its opacity is added to the end.
pub fn Brush.glow(self, x: F64, y: F64, radius: F64, color: Str) {
  light = @pen.create_radial_gradient(x, y, 0, x, y, radius)
  light.add_color_stop(0, "{color}99")
  light.add_color_stop(0.4, "{color}33")
  light.add_color_stop(1, "{color}00")
  @pen.fill_style = light
  @pen.fill_rect(x - radius, y - radius, 2.0 * radius, 2.0 * radius)
}

// Fills a shape with colors that blend evenly from the height `top` to the height `bottom`.
pub fn Brush.wash(self, outline: Str, top: F64, bottom: F64, colors: [Str]) {
  blend = @pen.create_linear_gradient(0, top, 0, bottom)
  for i, color in colors { blend.add_color_stop(F64(i) / F64(colors.size - 1), color) }
  @pen.fill_style = blend
  @pen.fill(Path2D(outline))
}

// Runs `paint` with the origin moved, and then puts it back. A negative scale faces the other way.
pub fn Brush.at(self, x: F64, y: F64, paint: fn(), scale: F64 = 1.0, angle: F64 = 0.0) {
  @pen.save()
  @pen.translate(x, y)
  @pen.rotate(angle)
  @pen.scale(scale, scale.abs())
  paint()
  @pen.restore()
}
