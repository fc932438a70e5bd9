// What a sample screen is made of. The page draws these pieces and the checks read the same ones,
// so what's checked is what's shown.
import ./catalog { Feature, Message }
import ./font { Font }
import ./scheme { Fill, Pair, Role }

pub const screen_width = 240
pub const screen_height = 440

pub data Area { x: Int, y: Int, width: Int, height: Int }

pub fn at(x: Int, y: Int, width: Int, height: Int) -> Area { Area { x, y, width, height } }

pub fn Area.right(self) -> Int { @x + @width }
pub fn Area.bottom(self) -> Int { @y + @height }

pub fn Area.overlaps(self, other: Area) -> Bool {
  @x < other.right() and other.x < @right() and @y < other.bottom() and other.y < @bottom()
}

pub fn Area.covers(self, other: Area) -> Bool {
  @x <= other.x and other.right() <= @right() and @y <= other.y and other.bottom() <= @bottom()
}

// A `sample` or a `price` stands for something that comes from the client's menu.
pub type Words = message(Message) | app_name | sample(Text) | price(cents: Int)
pub type Align = start | middle | end
pub data Label { words: Words, font: Font, align: Align }

// `stamp` is filled in if the customer has that many.
pub type Glyph =
  | back
  | basket
  | battery
  | bike
  | cutlery
  | home
  | person
  | people
  | pin
  | ticket
  | stamp(Int)

pub type Shape = panel(radius: Int) | label(Label) | icon(Glyph) | photo(Text)

// A photo has no color. A piece is drawn only while its feature is enabled.
pub data Piece { shape: Shape, area: Area, color: Role?, feature: Feature = :ordering }

pub fn panel(color: Role, area: Area, radius: Int = 0) -> Piece {
  Piece { shape: :panel(radius), area, color }
}

// The area is all the room that the words have.
pub fn label(words: Words, color: Role, font: Font, area: Area, align: Align = :start) -> Piece {
  Piece { shape: :label(Label { words, font, align }), area, color }
}

pub fn icon(glyph: Glyph, color: Role, x: Int, y: Int, size: Int = 18) -> Piece {
  Piece { shape: :icon(glyph), area: at(x, y, size, size), color }
}

pub fn photo(emoji: Str, x: Int, y: Int, size: Int) -> Piece {
  Piece { shape: :photo(emoji), area: at(x, y, size, size), color: none }
}

pub fn only_with(feature: Feature, pieces: [Piece]) -> List<Piece> {
  pieces.map(piece => Piece { ..piece, feature })
}

// A panel is painted right up to its edges, so it also touches whatever lies just beyond them.
fn Piece.reach(self) -> Area {
  if @shape is not :panel(_) { return @area }
  at(@area.x - 1, @area.y - 1, @area.width + 2, @area.height + 2)
}

// The panels that show around a piece, from the top down. Pieces are listed in the order that
// they're painted, so a panel that covers all of its area hides whatever came before.
pub fn panels_behind(pieces: [Piece], index: Size) -> List<Piece> {
  area = pieces[index].reach()
  var panels = List<Piece>()
  for below in reverse pieces[..index] {
    if below.shape is not :panel(_) or not below.area.overlaps(area) { continue }
    panels.push(below)
    if below.area.covers(area) { break }
  }

  panels
}

// The colors that a piece meets and has to stand out from.
pub fn pairs_at(pieces: [Piece], index: Size) -> List<Pair> {
  piece = pieces[index]
  ink = piece.color else return []
  var pairs = List<Pair>()
  for below in panels_behind(pieces, index) {
    pair = Pair { ink, ground: below.color else continue }
    if piece.shape is :panel(_) and may_blend(pair) { continue }
    if not pairs.has(pair) { pairs.push(pair) }
  }

  pairs
}

// Two panels of one color make a single shape. Cards and the background are meant to be alike, and
// nothing is read from the edge between them, or from that between a fill and its ink.
fn may_blend(pair: Pair) -> Bool {
  pair.ink == pair.ground
    or (pair.has(:card) and pair.has(:background))
    or Fill.all.any(fill => pair.has(fill.role) and pair.has(fill.ink))
}
