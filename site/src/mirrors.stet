// Paints the kaleidoscope: one wedge of glass, its reflections, and the brass rim round them.
import browser
import math { pi, tau }
import ./brush { Brush, brush_for }
import ./choices { Choice, turn_count }
import ./dilemmas { Dilemma }
import ./pattern { Bead }
import ./wishes { Facet }

const wedge_count = 16
const wedge_angle = tau / F64(wedge_count)

// The canvas is 200 units across, with the origin at its center.
const glass_radius = 89.0
pub const socket_radius = 94.5

// Dilemmas' rings lie side by side, inward from this edge. Past six, they share the room of six.
const thread_edge = glass_radius - 1.7
const thread_width = 2.6
const full_width_threads = 6

// `sway` rocks the beads in their wedge, and `spin` turns the whole pattern.
pub data Sight {
  beads: List<Bead>,
  choices: List<Choice>,
  dilemmas: List<Dilemma>,
  spin: F64 = 0.0,
  sway: F64 = 0.0,
}

// The wedge is painted once, on `scratch`, and then copied for each reflection.
pub fn paint_kaleidoscope(canvas: HTMLCanvasElement, scratch: HTMLCanvasElement, sight: Sight) {
  if scratch.width != canvas.width / 2 {
    scratch.width = canvas.width / 2
    scratch.height = canvas.width / 4
  }

  wedge = brush_for(scratch, 100) else return
  wedge.box(0, 0, 100, 50, "#150d33")
  wedge.at(2, 2, () => paint_beads(wedge, sight))

  brush = brush_for(canvas, 200) else return
  brush.at(100, 100, () => {
    for i in 0..wedge_count { paint_reflection(brush, scratch, i, sight.spin) }
    paint_lens(brush)
    for i, dilemma in sight.dilemmas {
      paint_thread(brush, dilemma, lane(i, sight.dilemmas.size), sight.spin)
    }

    paint_rim(brush, sight.choices)
  })
}

fn paint_beads(brush: Brush, sight: Sight) {
  for i, bead in sight.beads {
    phase = sight.sway + 2.4 * F64(i)
    angle = wedge_angle * (bead.across + 0.14 * phase.sin())
    distance = glass_radius * (bead.distance + 0.012 * (0.7 * phase).cos())
    brush.at(
      distance * angle.cos(),
      distance * angle.sin(),
      () => paint_bead(brush, bead),
      scale: glass_radius * bead.size / 10.0,
      angle: angle + bead.tilt + 0.15 * (0.6 * phase).sin(),
    )
  }
}

// Each facet's glass has a shape of its own, so that color isn't the only way to tell them apart.
table outline(facet: Facet) -> Str {
  :company => "M-11 0C-4-3 0-8 5-8A8 8 0 0 1 5 8C0 8-4 3-11 0Z"
  :place   => "M-13 0Q0-12 13 0Q0 12-13 0Z"
  :work    => "M-12 0L3-7L12 0L3 7Z"
  :calm    => "M-12 0Q-2-2 0-10Q2-2 12 0Q2 2 0 10Q-2 2-12 0Z"
}

// A bead is drawn with a radius of about 10.
fn paint_bead(brush: Brush, bead: Bead) {
  (color, shape) = (bead.wish.color, outline(bead.wish.facet))
  match bead.cut {
    :pane => {
      brush.wash(shape, -9, 9, ["{color}33", "{color}cc"])
      brush.line(shape, color, 0.2)
      brush.at(0.5, 0, scale: 0.7, () => brush.line(shape, "#ffffff55", 0.16))
    }
    :gem => {
      brush.line(shape, "#150d33aa", 1.8)
      brush.wash(shape, -12, 16, ["#ffffff", color, color, "#2a1760"])
      brush.line(shape, "#ffffffaa", 0.45)
      brush.at(0.5, 0, scale: 0.45, () => brush.shape(shape, "#ffffff55"))
    }
    :pearl => {
      brush.glow(0, 0, 28, color)
      brush.disc(0, 0, 10, color)
      brush.disc(-3, -3, 3.5, "#ffffffdd")
    }
  }
}

// Each copy reaches a little past its wedge, or hairlines would show between them.
fn paint_reflection(brush: Brush, scratch: HTMLCanvasElement, i: Int, spin: F64) {
  pen = brush.pen
  pen.save()
  pen.rotate(spin + wedge_angle * F64(i + i % 2))
  if i % 2 == 1 { pen.scale(1, -1) }
  pen.begin_path()
  pen.move_to(-0.8, -0.16)
  pen.arc(0, 0, glass_radius + 1.0, -0.002, wedge_angle + 0.002)
  pen.clip()
  pen.draw_image(scratch, -2, -2, 100, 50)
  pen.restore()
}

fn paint_lens(brush: Brush) {
  shade = brush.pen.create_radial_gradient(0, 0, 0, 0, 0, glass_radius)
  shade.add_color_stop(0, "#fff3d955")
  shade.add_color_stop(0.25, "#fff3d900")
  shade.add_color_stop(0.8, "#0c082000")
  shade.add_color_stop(1, "#0c082088")
  brush.pen.fill_style = shade
  brush.pen.begin_path()
  brush.pen.arc(0, 0, glass_radius + 1.0, 0, tau)
  brush.pen.fill()
}

// The ring that one thread runs in.
data Lane { radius: F64, width: F64 }

fn lane(place: Int, thread_count: Int) -> Lane {
  width = thread_width * (F64(full_width_threads) / F64(max(full_width_threads, thread_count)))
  Lane { radius: thread_edge - width * (F64(place) + 0.5), width }
}

// A dilemma is a thread whose colors chase each other round the edge, against the turn of the
// glass.
fn paint_thread(brush: Brush, dilemma: Dilemma, ring: Lane, spin: F64) {
  brush.ring(0, 0, ring.radius, "#150d33bb", ring.width)
  stitches = 48 / dilemma.circle.size * dilemma.circle.size
  step = tau / F64(stitches)
  brush.pen.line_width = 1.1 * ring.width / thread_width
  for i in 0..stitches {
    start = step * F64(i) - spin
    brush.pen.stroke_style = dilemma.circle[i % dilemma.circle.size].chosen.color
    brush.pen.begin_path()
    brush.pen.arc(0, 0, ring.radius, start, start + 0.75 * step)
    brush.pen.stroke()
  }
}

// The rim has a socket for each turn, clockwise from the top, which holds the wish that was chosen.
fn paint_rim(brush: Brush, choices: [Choice]) {
  brush.ring(0, 0, socket_radius, "#241a3d", 10)
  brush.ring(0, 0, socket_radius - 5.0, "#e3bc72", 0.9)
  brush.ring(0, 0, socket_radius + 4.7, "#b08a4a", 1.2)
  socket_count = max(turn_count, choices.size)
  for i in 0..socket_count {
    angle = tau * F64(i) / F64(socket_count) - pi / 2.0
    (x, y) = (socket_radius * angle.cos(), socket_radius * angle.sin())
    if choices.get(i) is some(choice) {
      brush.disc(x, y, 2.9, choice.chosen.color)
      brush.disc(x - 1.1, y - 1.1, 0.7, "#ffffffdd")
    }

    brush.ring(x, y, 3, if i <= choices.size { "#e3bc72" } else { "#e3bc7244" }, 0.5)
  }
}
