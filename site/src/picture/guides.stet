// Instruments that are drawn round the lander, where the player is already looking.
import browser
import ../rules/canyon { Canyon }
import ../rules/craft { Craft }
import ../rules/landing { Contact, clearance, speed_of, speed_text, tilt_of }
import ./pen { Pen, cream, line, placed, write }

const safe = "#78ebbe"
const unsafe = "#ff6b5e"

// Below this height the guides say how a landing would be judged.
const approach_height = 10.0

// A level line, and a pointer at each end of the boom to read against it.
pub fn draw_guides(pen: Pen, craft: Craft, canyon: Canyon) {
  touch = Contact { speed: speed_of(craft), tilt: tilt_of(craft, canyon), is_feet_first: true }
  is_approaching = clearance(craft, canyon) < approach_height and craft.velocity.y < 0.5
  color = if not is_approaching {
    cream
  } else if touch.verdict() == :gentle {
    safe
  } else {
    unsafe
  }

  for side in [-1.0, 1.0] {
    placed(pen, craft.position, 0.0, () => {
      pen.set_line_dash([0.25, 0.4])
      line(pen, "#f6ead277", 0.09, [(side * 5.8, 0.0), (side * 9.5, 0.0)])
    })

    placed(pen, craft.position, craft.angle, () => {
      line(pen, color, 0.16, [(side * 6.6, 0.0), (side * 8.0, 0.0)])
    })
  }

  if is_approaching {
    write(pen, color, speed_text(touch.speed), craft.position.x, craft.position.y + 4.2, 1.3)
  }
}
