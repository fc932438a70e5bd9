// What a sample screen is made of. The page draws these pieces and the checks read the same ones,
// so what's checked is what's shown.
import ./catalog { Feature, Message }
import ./font { Font }
import ./scheme { Fill, Pair, Role }

pub const screen_width = 240
pub const screen_height = 440

pub data Area { x: Int, y: Int, width: Int, height: Int }

pub fn at(x: Int, y: Int, width: Int, height: Int) -> Area { Area { x, y, width, height } }

pub fn Area.right(self) -> Int { @x + @width }
pub fn Area.bottom(self) -> Int { @y + @height }

pub fn Area.middle(self) -> (Int, Int) { (@x + @width / 2, @y + @height / 2) }

pub fn Area.grown(self, margin: Int) -> Area {
  at(@x - margin, @y - margin, @width + 2 * margin, @height + 2 * margin)
}

fn Area.on_screen(self) -> Area {
  (x, y) = (max(@x, 0), max(@y, 0))
  at(x, y, min(@right(), screen_width) - x, min(@bottom(), screen_height) - y)
}

pub fn Area.overlaps(self, other: Area) -> Bool {
  @x < other.right() and other.x < @right() and @y < other.bottom() and other.y < @bottom()
}

pub fn Area.covers(self, other: Area) -> Bool {
  @x <= other.x and other.right() <= @right() and @y <= other.y and other.bottom() <= @bottom()
}

// A `sample` or a `price` stands for something that comes from the client's menu.
pub type Words = message(Message) | app_name | sample(Text) | price(cents: Int)
pub type Align = start | middle | end
pub data Label { words: Words, font: Font, align: Align }

// `stamp` is filled in if the customer has that many.
pub type Glyph =
  | back
  | basket
  | battery
  | bike
  | cutlery
  | home
  | person
  | people
  | pin
  | ticket
  | stamp(Int)

pub type Shape = panel(radius: Int) | label(Label) | icon(Glyph) | photo(Text)

// A photo has no color. A piece is drawn only while its feature is enabled, and an outline only
// while it's switched on too.
pub data Piece {
  shape: Shape,
  area: Area,
  color: Role?,
  feature: Feature = :ordering,
  outline_of: Fill? = none,
}

pub fn panel(color: Role, area: Area, radius: Int = 0) -> Piece {
  Piece { shape: :panel(radius), area, color }
}

// The area is all the room that the words have.
pub fn label(words: Words, color: Role, font: Font, area: Area, align: Align = :start) -> Piece {
  Piece { shape: :label(Label { words, font, align }), area, color }
}

pub fn icon(glyph: Glyph, color: Role, x: Int, y: Int, size: Int = 18) -> Piece {
  Piece { shape: :icon(glyph), area: at(x, y, size, size), color }
}

pub fn photo(emoji: Str, x: Int, y: Int, size: Int) -> Piece {
  Piece { shape: :photo(emoji), area: at(x, y, size, size), color: none }
}

pub fn only_with(feature: Feature, pieces: [Piece]) -> List<Piece> {
  pieces.map(piece => Piece { ..piece, feature })
}

const outline_width = 2

// Puts a larger panel of its ink behind each shape of a fill. So an outline takes no room from the
// words on a shape, and all that shows of a header's is its lower edge.
pub fn with_outlines(pieces: [Piece]) -> List<Piece> {
  var outlined = List<Piece>()
  for piece in pieces {
    if piece.shape is :panel(radius)
        and piece.color is some(role)
        and role.as_fill() is some(fill) {
      outlined.push(Piece {
        ..piece,
        shape: :panel(if radius == 0 { 0 } else { radius + outline_width }),
        area: piece.area.grown(outline_width).on_screen(),
        color: fill.ink,
        outline_of: fill,
      })
    }

    outlined.push(piece)
  }

  outlined
}

// A panel is painted right up to its edges, so it also touches whatever lies just beyond them.
fn Piece.reach(self) -> Area {
  if @shape is :panel(_) { @area.grown(1) } else { @area }
}

// The panels that show around a piece, from the top down. Pieces are listed in the order that
// they're painted, so a panel that covers all of its area hides whatever came before. Outlines
// are left out, since nothing but its own shape lies on one.
pub fn panels_behind(pieces: [Piece], index: Size) -> List<Piece> {
  area = pieces[index].reach()
  var panels = List<Piece>()
  for below in reverse pieces[..index] {
    if below.shape is not :panel(_) or not below.area.overlaps(area) { continue }
    if below.outline_of is not none { continue }
    panels.push(below)
    if below.area.covers(area) { break }
  }

  panels
}

// The colors that a piece meets and has to stand out from.
pub fn pairs_at(pieces: [Piece], index: Size) -> List<Pair> {
  piece = pieces[index]
  figure = piece.color else return []
  var pairs = List<Pair>()
  for below in panels_behind(pieces, index) {
    pair = Pair { figure, ground: below.color else continue }
    if piece.shape is :panel(_) and may_blend(pair) { continue }
    if not pairs.has(pair) { pairs.push(pair) }
  }

  pairs
}

// Two panels of one color make a single shape. Cards and the background are meant to be alike, and
// nothing is read from the edge between them, or from that between a fill and its ink.
fn may_blend(pair: Pair) -> Bool {
  pair.figure == pair.ground
    or (pair.has(:card) and pair.has(:background))
    or Fill.all.any(fill => pair.has(fill.role) and pair.has(fill.ink))
}
