// A day's company sits on the left of the terrace, and its work stands on the right. Each is drawn
// up from the floor, at a height of zero.
import ../brush { Brush }
import ../wishes { Wish }
import ./land { lamplight }

pub fn paint_company(brush: Brush, company: Wish?, ink: Str) {
  match company {
    some(:friends) => paint_full_table(brush, ink)
    some(:partner) => paint_couple(brush, ink)
    some(:solitude) => paint_reader(brush, ink)
    else => paint_strangers(brush, ink)
  }
}

pub fn paint_work(brush: Brush, work: Wish?, ink: Str) {
  match work {
    some(:craft) => paint_pottery(brush, ink)
    some(:care) => paint_bicycle_lesson(brush, ink)
    some(:discovery) => paint_telescope(brush, ink)
    else => paint_desk(brush, ink)
  }
}

// Someone who's sitting and facing right. The outline of their arm starts at the shoulder.
fn paint_sitter(brush: Brush, ink: Str, arm: Str) {
  brush.disc(2, -57, 6.5, ink)
  brush.line("M0-43L-1-26", ink, 12)
  brush.line("M0-24h16l1 22h4", ink, 6)
  brush.line("M1-44{arm}", ink, 4)
}

fn paint_chair(brush: Brush, ink: Str) { brush.line("M-12-44l2 25-2 19M-10-19h20l1 19", ink, 2.2) }

fn paint_full_table(brush: Brush, ink: Str) {
  brush.line("M-90 0V-104Q0-76 90-104V0", ink, 1.3)
  for bulb in -4..=4 {
    y = -87.0 - 0.69 * F64(bulb * bulb)
    brush.glow(20.0 * F64(bulb), y, 14, lamplight)
    brush.disc(20.0 * F64(bulb), y, 2.4, "#fff6d8")
  }

  brush.glow(0, -44, 70, lamplight)
  for (x, head) in [(-32.0, -58.0), (-9.0, -51.0), (13.0, -61.0), (35.0, -57.0)] {
    brush.disc(x, head, 6, ink)
    brush.line("M{x} {head + 14.0}V-32", ink, 13)
  }

  brush.line("M17-48l8-12-1-10M-36-45l-8-8-2-10", ink, 3.5)
  brush.shape("M-50-33H50v14H-50ZM-44 0v-20h3V0ZM41 0v-20h3V0Z", ink)
  for facing in [1.0, -1.0] {
    brush.at(-68.0 * facing, 0, scale: facing, () => {
      paint_chair(brush, ink)
      paint_sitter(brush, ink, "l9 7 8-9")
    })
  }
}

fn paint_couple(brush: Brush, ink: Str) {
  brush.glow(0, -44, 62, lamplight)
  brush.line("M-15-33h30M0-33V-1M-8 0H8M0-34v-7", ink, 2.6)
  brush.shape("M0-50q4 6 0 7.5q-4-1.5 0-7.5", "#fff6d8")
  for facing in [1.0, -1.0] {
    brush.at(-29.0 * facing, 0, scale: facing, () => {
      paint_chair(brush, ink)
      paint_sitter(brush, ink, "l10 8 14-1")
    })
  }

  brush.disc(34, -62, 3.6, ink)
  brush.line("M-66-14V-46", ink, 2)
  brush.shape("M-74-16h16l-3 16h-10Z", ink)
  brush.disc(-66, -54, 14, ink)
  for (x, y) in [(-72.0, -57.0), (-62.0, -61.0), (-61.0, -50.0), (-69.0, -47.0)] {
    brush.disc(x, y, 2, "#ff7fa8")
  }
}

fn paint_reader(brush: Brush, ink: Str) {
  brush.glow(-14, -60, 66, lamplight)
  brush.line("M-48 0h14M-41 0V-78q0-14 20-10", ink, 2)
  brush.shape("M-25-92l10-1 9 11-20 7Z", lamplight)
  brush.shape("M-27-56q8-4 10 6l3 24H12q6 0 6 6V-6H14V0H11V-6H-17V0h-3V-6h-3Z", ink)
  brush.disc(-6, -56, 6.5, ink)
  brush.line("M-8-43L-3-27", ink, 12)
  brush.line("M0-27l19-3 20 9 3-5", ink, 6)
  brush.line("M-6-42l10 6 8-7M30-17h16l1 17M31-17l-1 17", ink, 3.4)
  brush.shape("M8-42l7-13 5 2-6 13Z", "#fff6d8")
  brush.shape("M58 0q-3-11 5-16l-1-10 4 3h4l4-3q2 8-2 11l1 15Z", ink)
  brush.line("M59-1q-9 0-8-9", ink, 2)
}

fn paint_strangers(brush: Brush, ink: Str) {
  for (x, scale) in [(-62.0, -1.0), (-20.0, -0.93), (18.0, 1.04), (62.0, 0.96)] {
    brush.at(x, 0, scale: scale, () => {
      brush.disc(5, -68, 6.2, ink)
      brush.line("M0-55L-1-36", ink, 12)
      brush.line("M-3-34L-4-2M2-34L3-2h3", ink, 5.5)
      brush.line("M1-54l6 11 9-6", ink, 3.6)
      brush.glow(16, -56, 13, "#bfe3ff")
      brush.line("M16-51l2-5", "#e6f4ff", 2.2)
    })
  }
}

fn paint_pottery(brush: Brush, ink: Str) {
  brush.glow(0, -40, 56, lamplight)
  brush.at(-40, 0, () => {
    brush.line("M-9 0l3-19H8l3 19", ink, 2.2)
    paint_sitter(brush, ink, "l12 7 13-3")
  })

  brush.line("M-20-27H6M-7-27V-2M-15-1H1M22 0V-62M62 0V-62M19-20H65M19-46H65", ink, 2.6)
  brush.at(-7, -28, () => paint_pot(brush, "#e8894a"), scale: 1.15)
  for (x, y, glaze) in [
    (33.0, -47.0, "#ffc861"), (51.0, -47.0, "#63d6cc"), (34.0, -21.0, "#fff1dc"),
    (51.0, -21.0, "#e8894a"),
  ] {
    brush.at(x, y, scale: 0.85, () => paint_pot(brush, glaze))
  }
}

fn paint_pot(brush: Brush, glaze: Str) {
  brush.shape("M-4 0C-10-7-8-12-3-15L-5-20H5L3-15C8-12 10-7 4 0Z", glaze)
}

fn paint_bicycle_lesson(brush: Brush, ink: Str) {
  brush.glow(6, -40, 56, lamplight)
  brush.disc(-17, -66, 6.5, ink)
  brush.line("M-23-54L-32-36", ink, 12)
  brush.line("M-33-34l-6 17-12 12M-31-34l9 14-2 18h4", ink, 5.5)
  brush.line("M-21-53l13 11 14 3", ink, 4)
  brush.ring(4, -11, 10, ink, 2)
  brush.ring(38, -11, 10, ink, 2)
  brush.line("M4-11l8-15h21L19-11ZM12-26l7 15M38-11l-7-23", "#d3f56b", 2)
  brush.disc(18, -51, 5.4, ink)
  brush.line("M15-42l-3 11", ink, 8)
  brush.line("M13-29l9 6-3 10M16-42l14 7", ink, 3.6)
  brush.shape("M11.5-52a6.5 6.5 0 0 1 13 0Z", "#ff7b6b")
}

fn paint_telescope(brush: Brush, ink: Str) {
  brush.glow(4, -50, 56, lamplight)
  brush.disc(-24, -62, 6.5, ink)
  brush.line("M-30-50L-36-34", ink, 12)
  brush.line("M-38-32l-3 30M-34-32l4 30h3", ink, 5.5)
  brush.line("M-28-49l14 3 9-14", ink, 3.8)
  brush.line("M10-66v18L-8 0M10-48L28 0M10-48V0", ink, 2.4)
  brush.at(10, -73, angle: -0.4, () => {
    brush.shape("M-29-2h12v-2H6v-2H40V6H6V4H-17V2H-29Z", "#f2c96b")
    brush.shape("M4-6h3V6H4ZM36-7h5V7h-5ZM-18-4h2v8h-2Z", ink)
  })

  brush.shape("M38 0v-5h22v5ZM41-6v-4h20v4ZM39-11v-5h18v5Z", ink)
}

fn paint_desk(brush: Brush, ink: Str) {
  brush.at(-36, 0, () => {
    paint_chair(brush, ink)
    paint_sitter(brush, ink, "l11 8 -3-16")
  })

  brush.line("M-22-32H60M-10-32V0M56-32V0M6-33v-8", ink, 2.8)
  brush.shape("M-7-61H20v21H-7ZM34-30h22v24H34Z", ink)
  brush.box(-5, -59, 23, 17, "#b9cbdc")
  for sheet in 0..11 {
    y = -36.5 - 3.2 * F64(sheet)
    brush.box(42.0 + F64(sheet * 7 % 3), y, 15, 2.3, "#e4e6ea")
    if sheet < 6 { brush.box(24.0 + F64(sheet * 5 % 3), y, 14, 2.3, "#e4e6ea") }
  }
}
