// Finds the part of the canvas that the cockpit's panels leave clear.
import page
import ./picture/camera { Extent }
import ./rules/vector { Vector }

// In a gap that's any smaller, the lander would only be a speck.
const least_room = 30.0

// The panels that border the clearing. Each one's view gives its name in `data-border`, and has to
// be drawn throughout a trip, even while it's empty.
pub type Border = heading | route | gauges | notices | nearby

// Measuring is behind a port, so that a test can do without a real browser's layout.
pub port Ruler {
  clearing() -> Extent?
}

pub data PageRuler {}

pub PageRuler is Ruler {
  fn clearing(self) -> Extent? {
    panels = Border.all.filter_map(border => page.rect("[data-border={border.name}]"))

    // The first screen has no cockpit, and so none of them.
    if panels.is_empty() { return none }
    [heading, route, gauges, notices, nearby] = panels else panic("a Border's panel isn't drawn")
    (width, height) = Window.size()

    // The notices are at the top of the gap between the route and the sacks' buttons, or at its
    // foot.
    start = max(heading.y + heading.height, route.y + route.height)
    end_of_notices = notices.y + notices.height
    (top, bottom) = if notices.y - start > nearby.y - end_of_notices {
      (start, notices.y)
    } else {
      (end_of_notices, nearby.y)
    }

    left = if gauges.y + gauges.height > top { gauges.x + gauges.width } else { 0.0 }
    if min(bottom - top, F64(width) - left) < least_room { return none }
    middle = Vector { x: F64(width), y: F64(height) } * 0.5
    per_pixel = 1.0 / F64(width * height).sqrt()
    Extent {
      low: Vector { x: left - middle.x, y: middle.y - bottom } * per_pixel,
      high: Vector { x: middle.x, y: middle.y - top } * per_pixel,
    }
  }
}
