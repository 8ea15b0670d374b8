// The kaleidoscope on the page, whose beads glide to their new places after each choice.
import browser
import math { tau }
import ./dilemmas { dilemmas_in }
import ./game
import ./mirrors { Sight, paint_kaleidoscope }
import ./pattern { Bead, beads_for, between }

const glide_ms = 260.0

// The sight that the beads are on their way to. Each choice turns the tube by a sixteenth.
pub live settled = Sight {
  beads: beads_for(game.choices, game.current.seed),
  choices: game.choices,
  dilemmas: dilemmas_in(game.choices),
  spin: tau / 16.0 * F64(game.choices.size),
}

// How far the pointer has stirred the beads. It changes nothing but the look.
var stir = 0.0

// A pattern that lies still isn't painted again, so it gets a new canvas if the browser wipes it.
pub view Kaleidoscope() {
  var wipes = 0

  <canvas
    key={@wipes}
    class="kaleidoscope"
    role="img"
    aria-label="A kaleidoscope, with beads for {game.choices.size.with_noun("choice", "choices")}"
    on.pointermove={@stir += 0.015 * (event.dx + event.dy)}
    on.mount={
      element.on_contextrestored(_ => @wipes += 1)
      await animate(element)
    }
  ></canvas>
}

fn animate(canvas: HTMLCanvasElement) {
  scratch = document.create_element("canvas")

  // The beads begin at the center, so that the pattern opens like a flower.
  var sight = copy @settled
  for edit bead in sight.beads { bead = Bead { ..bead, distance: 0.0, size: 0.0 } }
  first_frame = await Window.next_frame()
  var last_frame = first_frame
  loop {
    now = await Window.next_frame()
    next = if Window.matches_media("(prefers-reduced-motion: reduce)") {
      @settled
    } else {
      glide(sight, adrift(now - first_frame), 1.0 - ((last_frame - now) / glide_ms).exp())
    }

    if fit_to_screen(canvas) or next != sight { paint_kaleidoscope(canvas, scratch, next) }
    sight = next
    last_frame = now
  }
}

// Left alone, the tube turns slowly and the beads rock in their oil.
fn adrift(elapsed_ms: F64) -> Sight {
  Sight {
    ..@settled,
    spin: @settled.spin + elapsed_ms / 40_000.0,
    sway: @stir + elapsed_ms / 2500.0,
  }
}

// Returns true if the size changed, which wipes the canvas.
fn fit_to_screen(canvas: HTMLCanvasElement) -> Bool {
  // Turning the wedge blurs it a little, so even a plain screen gets twice the pixels.
  size = (2 * canvas.client_width).clamp(200, 1200)
  if canvas.width == size and canvas.height == size { return false }
  canvas.width = size
  canvas.height = size
  true
}

fn glide(sight: Sight, take goal: Sight, fraction: F64) -> Sight {
  for i, edit bead in goal.beads {
    // An extra choice's pearl is new, and grows where it lies.
    start = sight.beads.get(i) else Bead { ..bead, size: 0.0 }
    bead = start.toward(bead, fraction)
  }

  goal.spin = between(sight.spin, goal.spin, fraction)
  goal.sway = between(sight.sway, goal.sway, fraction)
  goal
}
