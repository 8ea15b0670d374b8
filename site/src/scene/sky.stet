// A day's calm is its weather, and sets the light that everything else is seen in.
import random
import ../brush { Brush }
import ../wishes { Wish }

pub table Light | top: Str  | middle: Str | horizon: Str | far: Str  | near: Str | ink: Str {
  golden        | "#d9607a" | "#fb9f68"   | "#ffe3a1"    | "#d9808a" | "#a85578" | "#35152f"
  morning       | "#4f9fdc" | "#a5d8ee"   | "#fdf3d6"    | "#86b4cd" | "#54869f" | "#132c40"
  twilight      | "#221a63" | "#8748ad"   | "#ffa9a8"    | "#9a63b5" | "#6c489f" | "#170f33"
  overcast      | "#55709a" | "#92aac2"   | "#e6e2d6"    | "#93a6bd" | "#6a7f9d" | "#1a2238"
}

pub fn light_for(calm: Wish?) -> Light {
  match calm {
    some(:slowness) => :golden
    some(:rhythm) => :morning
    some(:surprise) => :twilight
    else => :overcast
  }
}

pub fn paint_sky(brush: Brush, light: Light) {
  brush.wash("M0 0H400V260H0Z", 0, 165, [light.top, light.middle, light.horizon])
  match light {
    :golden => paint_long_sunset(brush)
    :morning => paint_geese(brush, light)
    :twilight => paint_balloons(brush)
    :overcast => paint_rain(brush)
  }
}

fn paint_long_sunset(brush: Brush) {
  brush.glow(232, 108, 150, "#fff3c4")
  brush.disc(232, 108, 34, "#fff4cf")
  brush.line("M30 52h86M62 62h92M272 40h84M300 50h76", "#ffd9b866", 6)
  brush.line("M168 96h58M240 116h70", "#ffc48fcc", 4)
}

fn paint_geese(brush: Brush, light: Light) {
  brush.glow(84, 62, 90, "#ffffff")
  brush.disc(84, 62, 17, "#fffdf0")
  for (x, y, scale) in [(150.0, 92.0, 0.7), (350.0, 88.0, 1.0), (24.0, 104.0, 0.6)] {
    brush.at(x, y, scale: scale, () => paint_cloud(brush, "#ffffffcc"))
  }

  for place in -3..=3 {
    x = 292.0 - 17.0 * F64(place.abs()) + 3.0 * F64(place)
    brush.at(x, 44.0 + 8.0 * F64(place), () => brush.line("M-6-2q3-2 6 2q3-4 6-2", light.ink, 1.3))
  }
}

fn paint_balloons(brush: Brush) {
  var rng = random.new(7)
  for _ in 0..50 {
    brush.disc(400.0 * rng.float(), 90.0 * rng.float(), 0.3 + 0.7 * rng.float(), "#ffffffcc")
  }

  brush.line("M24 18l46 18", "#ffffff55", 1.2)
  brush.disc(70, 36, 1.7, "#ffffff")
  brush.at(250, 48, scale: 1.25, () => paint_balloon(brush, "#ff6f91", "#ffe9b8"))
  brush.at(132, 58, scale: 0.7, () => paint_balloon(brush, "#ffc247", "#ff7b54"))
  brush.at(340, 66, scale: 0.5, () => paint_balloon(brush, "#5fe0d0", "#f4fff5"))
}

fn paint_balloon(brush: Brush, color: Str, stripe: Str) {
  brush.glow(0, 12, 42, "#ffcf8a")
  brush.shape("M-5 24C-30 2-20-20 0-20S30 2 5 24Z", color)
  brush.shape("M-3 24C-17 2-12-20 0-20S17 2 3 24Z", stripe)
  brush.shape("M-1 24C-6 2-5-20 0-20S6 2 1 24Z", color)
  brush.line("M-4 24l1 6M4 24l-1 6", "#2a1740", 0.7)
  brush.shape("M-4 30h8l-1 5h-6Z", "#2a1740")
}

fn paint_rain(brush: Brush) {
  for (x, y) in [(40.0, 44.0), (170.0, 30.0), (270.0, 58.0), (380.0, 36.0)] {
    brush.at(x, y, scale: 1.9, () => paint_cloud(brush, "#46587e88"))
  }

  var rng = random.new(3)
  for _ in 0..130 {
    brush.line("M{420.0 * rng.float()} {20.0 + 150.0 * rng.float()}l-4 12", "#ffffff55", 0.7)
  }
}

fn paint_cloud(brush: Brush, color: Str) {
  brush.shape("M-34 0a9 9 0 0 1 10-11a15 15 0 0 1 28-6a11 11 0 0 1 18 6a8 8 0 0 1 12 11Z", color)
}
