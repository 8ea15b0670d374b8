// Draws a day as a view from a terrace, with one layer for each facet.
import browser
import ../brush { Brush, brush_for }
import ../glimpses { Day }
import ./land { paint_land }
import ./people { paint_company, paint_work }
import ./sky { light_for, paint_sky }

const floor_level = 238.0

// A canvas is painted just once, so there's a new one for each day, and whenever the browser has
// wiped it. The words beside it say all that it shows.
pub view Picture(day: Day) {
  var wipes = 0

  <canvas
    key={(copy day.wishes, @wipes)}
    class="picture"
    width="1200"
    height="780"
    aria-hidden="true"
    on.mount={
      element.on_contextrestored(_ => @wipes += 1)
      if brush_for(element, 400) is some(brush) { paint_day(brush, day) }
    }
  ></canvas>
}

fn paint_day(brush: Brush, day: Day) {
  light = light_for(day.wish_in(:calm))
  paint_sky(brush, light)
  paint_land(brush, day.wish_in(:place), light)
  brush.at(118, floor_level, () => paint_company(brush, day.wish_in(:company), light.ink))
  brush.at(316, floor_level, () => paint_work(brush, day.wish_in(:work), light.ink))
  brush.wash("M0 {floor_level - 1.0}H400V260H0Z", floor_level, 260, [light.ink, "#1e1838"])
}
