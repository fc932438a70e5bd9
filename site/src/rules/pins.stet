// Places each problem's number on a screen, beside what it spoils and off any words and icons.
import ./intake { Intake }
import ./layout { Area, Piece, at, screen_height, screen_width }
import ./places { clearest, is_in_view, spoiled_spots }
import ./preview { Preview }
import ./problems { Problem }
import ./screens { Screen }

// `number` counts from 1, as the list of problems does. `x` and `y` are the pin's center.
pub data Pin { key number: Int, problem: Problem, marked: Area, x: Int, y: Int }

// The least distance between two pins.
const pin_size = 26

// How far a pin and its white edge reach from its center, when a screen is drawn at its smallest.
const reach = 18

// What a pin shouldn't hide.
data Content { words: List<Area>, icons: List<Area> }

fn Content.within(self, area: Area) -> Content {
  Content {
    words: @words.filter(it => it.overlaps(area)),
    icons: @icons.filter(it => it.overlaps(area)),
  }
}

// Words come first, so hiding a bit of a word is worse than hiding a whole icon.
fn Content.hidden_at(self, place: (Int, Int)) -> (Int, Int) {
  (hidden_by(place, @words), hidden_by(place, @icons))
}

// Every pin gets its place before any makes way for an icon. Otherwise one that left an icon could
// take the only place where a later one would be off the words.
pub fn pins_on(screen: Screen, intake: Intake, found: [Problem], preview: Preview) -> List<Pin> {
  if found.is_empty() { return [] }
  words = words_on(screen, intake, preview)
  pins = placed_off(words, screen, intake, found, preview)
  moved_off(Content { words, icons: icons_on(screen, intake) }, pins)
}

fn placed_off(
  words: [Area],
  screen: Screen,
  intake: Intake,
  found: [Problem],
  preview: Preview,
) -> List<Pin> {
  var pins = List<Pin>()
  content = Content { words, icons: [] }
  for index, problem in found {
    if not is_in_view(problem, preview) { continue }
    spots = spoiled_spots(intake, problem).filter(spot => spot.screen == screen)
    marked = extent((clearest(spots) else continue).piece(), intake, preview)
    (x, y) = place_for(marked, content, pins)
    pins.push(Pin { number: index + 1, problem, marked, x, y })
  }

  pins
}

// A move may leave room for another pin. Each one hides less, so they come to an end.
fn moved_off(content: Content, take pins: List<Pin>) -> List<Pin> {
  for index, pin in pins {
    hidden = content.hidden_at((pin.x, pin.y))
    if hidden == (0, 0) { continue }
    (x, y) = place_for(pin.marked, content, pins.filter(other => other.number != pin.number))
    if content.hidden_at((x, y)) < hidden {
      pins[index] = Pin { ..pin, x, y }
      return moved_off(content, pins)
    }
  }

  pins
}

// Level with what it marks if that's clear, and else the place round it that hides the least.
fn place_for(marked: Area, content: Content, pins: [Pin]) -> (Int, Int) {
  level = (beside(marked), marked.middle().1)
  if is_free(level, pins) and content.hidden_at(level) == (0, 0) { return level }

  // A pin can lie over the edge of a large shape without hiding it.
  distances = if min(marked.width, marked.height) > 2 * reach {
    [reach / 2, reach, 0]
  } else {
    [reach, reach + 6, reach + 12]
  }

  near = content.within(marked.grown(3 * reach))
  (x, y) = marked.middle()
  var best = List<(Int, Int)>()
  for distance in distances {
    free = edge_of(marked.grown(distance)).filter(place => is_free(place, pins))
    place =
      free.min_by(it => (near.hidden_at(it), (it.0 - x).abs() + (it.1 - y).abs())) else continue
    if near.hidden_at(place) == (0, 0) { return place }
    best.push(place)
  }

  best.min_by(place => near.hidden_at(place)) else free_place(pins, level.0, level.1)
}

fn edge_of(area: Area) -> List<(Int, Int)> {
  var places = List<(Int, Int)>()
  for x in area.x..=area.right() { places.extend([(x, area.y), (x, area.bottom())]) }
  for y in area.y..=area.bottom() { places.extend([(area.right(), y), (area.x, y)]) }
  places
}

fn is_free(place: (Int, Int), pins: [Pin]) -> Bool {
  (x, y) = place
  0 <= x <= screen_width
    and 0 <= y <= screen_height
    and pins.all(pin => max((pin.x - x).abs(), (pin.y - y).abs()) >= pin_size)
}

// How many square pixels of these areas a pin would hide.
fn hidden_by(place: (Int, Int), areas: [Area]) -> Int {
  (x, y) = place
  areas.sum(area => {
    across = min(x + reach, area.right()) - max(x - reach, area.x)
    down = min(y + reach, area.bottom()) - max(y - reach, area.y)
    max(across, 0) * max(down, 0)
  })
}

// The nearest place above or below that's on the screen and clear of the pins. If that column is
// full, this moves in toward the middle.
fn free_place(pins: [Pin], x: Int, y: Int) -> (Int, Int) {
  step = pin_size / 2
  rows = List.filled_by((screen_height - y % step) / step + 1, index => y % step + index * step)
  for shift in 0..screen_width / 2 by step {
    column = if x > screen_width / 2 { x - shift } else { x + shift }
    near = pins.filter(pin => (pin.x - column).abs() < pin_size)
    free = rows.filter(row => near.all(pin => (pin.y - row).abs() >= pin_size))
    if free.min_by(row => ((row - y).abs(), -row)) is some(row) { return (column, row) }
  }

  panic("half of a screen has room for all of its pins")
}

// This is to the right of the area, or to its left if that would be off the screen.
fn beside(area: Area) -> Int {
  if area.right() + reach <= screen_width {
    area.right() + reach
  } else if area.x >= reach {
    area.x - reach
  } else {
    area.right() - reach
  }
}

// What a piece covers. A label's words may take only a part of its area.
fn extent(piece: Piece, intake: Intake, preview: Preview) -> Area {
  area = piece.area
  :label(label) = piece.shape else return area
  spare = area.width - label.font.width(preview.lettering(label, area.width, intake))
  before = match label.align {
    :start => 0
    :middle => spare / 2
    :end => spare
  }

  half_height = (label.font.size * 3).ceil_div(5)
  at(area.x + before, area.middle().1 - half_height, area.width - spare, 2 * half_height)
}

fn words_on(screen: Screen, intake: Intake, preview: Preview) -> List<Area> {
  screen.pieces()
    .filter(piece => piece.shape is :label(_) and intake.draws(piece))
    .map(piece => extent(piece, intake, preview))
}

fn icons_on(screen: Screen, intake: Intake) -> List<Area> {
  screen.pieces()
    .filter(piece => piece.shape is :icon(_) and intake.draws(piece))
    .map(piece => piece.area)
}
