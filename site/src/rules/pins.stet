// Places each problem's number on a screen, beside what it spoils and not over it.
import ./intake { Intake }
import ./layout { Piece, screen_height, screen_width }
import ./places { clearest, is_in_view, spoiled_spots }
import ./preview { Preview }
import ./problems { Problem }
import ./screens { Screen }

// `number` counts from 1, as the list of problems does. `x` and `y` are the pin's center.
pub data Pin { key number: Int, problem: Problem, x: Int, y: Int }

const pin_size = 26
const reach = pin_size / 2 + 3

pub fn pins_on(screen: Screen, intake: Intake, found: [Problem], preview: Preview) -> List<Pin> {
  var pins = List<Pin>()
  for index, problem in found {
    if not is_in_view(problem, preview) { continue }
    spots = spoiled_spots(intake, problem).filter(spot => spot.screen == screen)
    piece = (clearest(spots) else continue).piece()
    (x, y) = free_place(pins, beside(piece, intake, preview), piece.area.y + piece.area.height / 2)
    pins.push(Pin { number: index + 1, problem, x, y })
  }

  pins
}

// The nearest place above or below that's on the screen and clear of the pins. If that column is
// full, this moves in toward the middle.
fn free_place(pins: [Pin], x: Int, y: Int) -> (Int, Int) {
  step = pin_size / 2
  rows = List.filled_by((screen_height - y % step) / step + 1, index => y % step + index * step)
  for shift in 0..screen_width / 2 by step {
    column = if x > screen_width / 2 { x - shift } else { x + shift }
    near = pins.filter(pin => (pin.x - column).abs() < pin_size)
    free = rows.filter(row => near.all(pin => (pin.y - row).abs() >= pin_size))
    if free.min_by(row => ((row - y).abs(), -row)) is some(row) { return (column, row) }
  }

  panic("half of a screen has room for all of its pins")
}

// This is to the right of the piece, or to its left if that would be off the screen.
fn beside(piece: Piece, intake: Intake, preview: Preview) -> Int {
  (left, right) = extent(piece, intake, preview)
  if right + reach <= screen_width {
    right + reach
  } else if left >= reach {
    left - reach
  } else {
    right - reach
  }
}

// Where a piece begins and ends. A label's words may take only a part of its area.
fn extent(piece: Piece, intake: Intake, preview: Preview) -> (Int, Int) {
  area = piece.area
  :label(label) = piece.shape else return (area.x, area.right())
  spare = area.width - label.font.width(preview.lettering(label, area.width, intake))
  match label.align {
    :start => (area.x, area.right() - spare)
    :middle => (area.x + spare / 2, area.right() - spare / 2)
    :end => (area.x + spare, area.right())
  }
}
