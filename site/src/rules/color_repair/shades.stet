// The darker and lighter versions of a color that a repair may use, and how far a repair has moved.
import colors
import ../scheme { Scheme, Solid, rgb }

pub const black = rgb(0x000000)
pub const white = rgb(0xffffff)

// How many shades lie between black and white.
const shade_count = 250

// The color itself, and then ever darker and lighter ones of its hue, out to black and white.
pub fn shades_of(color: Solid) -> List<Solid> {
  (lightness, a, b) = color.to_oklab()
  var shades: List<Solid> = [color]
  for step in 1..shade_count {
    change = F64(step) / F64(shade_count)
    if change < lightness {
      shades.push(faded(lightness - change, a, b, 1.0 - change / lightness))
    }

    room = 1.0 - lightness
    if change < room {
      shades.push(faded(lightness + change, a, b, 1.0 - change / room))
    }
  }

  shades + [black, white]
}

fn faded(lightness: F64, a: F64, b: F64, strength: F64) -> Solid {
  colors.oklab(lightness, a * strength, b * strength)
}

// Squaring makes a few small changes cost less than one that loses a color altogether.
pub fn distance(from: Scheme, to: Scheme) -> F64 {
  var total = 0.0
  for role in from.own_roles() {
    change = from.color(role).to_oklab().0 - to.color(role).to_oklab().0
    total += change * change
  }

  total
}
