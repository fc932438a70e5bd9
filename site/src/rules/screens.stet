// The six sample screens, and the places on them where something can go wrong.
import ./catalog { Feature }
import ./font { Font }
import ./layout { Piece, Words, only_with, pairs_at, with_outlines }
import ./mockups
import ./scheme { Pair, Scheme }

pub table Screen | title: Str | feature: Feature {
  menu           | "Menu"     | :ordering
  basket         | "Basket"   | :ordering
  delivery       | "Delivery" | :delivery
  stamps         | "Stamps"   | :loyalty
  coupons        | "Coupons"  | :coupons
  booking        | "Booking"  | :booking
}

fn lay_out(screen: Screen) -> List<Piece> {
  match screen {
    :menu => mockups.menu()
    :basket => mockups.basket()
    :delivery => only_with(screen.feature, mockups.delivery())
    :stamps => only_with(screen.feature, mockups.stamps())
    :coupons => only_with(screen.feature, mockups.coupons())
    :booking => only_with(screen.feature, mockups.booking())
  }
}

const layouts: List<List<Piece>> = Screen.all.map(screen => with_outlines(lay_out(screen)))

pub fn Screen.pieces(self) -> [Piece] { layouts[Int(self)] }

// One piece of one screen.
pub data Spot { screen: Screen, index: Size }

pub fn Spot.piece(self) -> Piece { @screen.pieces()[@index] }

// A place where two colors can meet.
pub data Meeting { spot: Spot, feature: Feature, pair: Pair, is_outline: Bool }

// An outline meets what's around a shape in place of its fill.
pub fn Meeting.happens_in(self, scheme: Scheme) -> Bool {
  if @is_outline and @pair.figure.inked_fill() is some(fill) {
    return scheme.is_outlined(fill.role)
  }

  not scheme.is_outlined(@pair.figure)
}

// The two colors that meet here, by the names that they have in this scheme.
pub fn Meeting.pair_in(self, scheme: Scheme) -> Pair? {
  if @happens_in(scheme) { scheme.named(@pair) } else { none }
}

// A place where words have to fit.
pub data Slot { spot: Spot, words: Words, font: Font, room: Int }

pub const meetings: List<Meeting> = find_meetings()
pub const slots: List<Slot> = find_slots()

fn find_meetings() -> List<Meeting> {
  var found = List<Meeting>()
  for screen in Screen.all {
    for index, piece in screen.pieces() {
      for pair in pairs_at(screen.pieces(), index) {
        found.push(Meeting {
          spot: Spot { screen, index },
          feature: piece.feature,
          pair,
          is_outline: piece.outline_of is not none,
        })
      }
    }
  }

  found
}

fn find_slots() -> List<Slot> {
  var found = List<Slot>()
  for screen in Screen.all {
    for index, piece in screen.pieces() {
      :label(label) = piece.shape else continue
      spot = Spot { screen, index }
      found.push(Slot { spot, words: label.words, font: label.font, room: piece.area.width })
    }
  }

  found
}

// By how many pixels the text is too wide. It's zero or less if the text fits.
pub fn Slot.excess(self, text: Str) -> Int { @font.width(text) - @room }

pub fn tightest_slot(words: Words, text: Str) -> Slot {
  own_slots = slots.filter(slot => slot.words == words)
  own_slots.max_by(slot => slot.excess(text)) else panic("these words are on no screen")
}
