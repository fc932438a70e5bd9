// Where everything goes on each sample screen, from the back to the front.
import ./catalog { Message }
import ./font { bold, regular }
import ./layout {
  Area, Glyph, Piece, at, icon, label, only_with, panel, photo, screen_height, screen_width,
}
import ./scheme { Role }

data Dish { emoji: Str, name: Str, portion: Str, cents: Int }

const pierogi = Dish { emoji: "🥟", name: "Pierogi ruskie", portion: "350 g", cents: 3450 }
const soup = Dish { emoji: "🍲", name: "Żurek w chlebie", portion: "400 ml", cents: 3500 }

fn top_bar(height: Int) -> List<Piece> {
  [
    panel(:background, at(0, 0, screen_width, screen_height)),
    panel(:brand, at(0, 0, screen_width, height)),
    label(:sample("18:20"), :on_brand, bold(9), at(20, 8, 40, 12)),
    icon(:battery, :on_brand, 206, 7, size: 14),
  ]
}

fn header(title: Message) -> List<Piece> {
  top_bar(64) + [
    icon(:back, :on_brand, 10, 33),
    label(:message(title), :on_brand, bold(16), at(34, 31, 192, 22)),
  ]
}

fn button(message: Message, area: Area, size: Int) -> List<Piece> {
  inside = Area { ..area, x: area.x + 6, width: area.width - 12 }
  [
    panel(:brand, area, radius: area.height / 2),
    label(:message(message), :on_brand, bold(size), inside, align: :middle),
  ]
}

fn main_button(message: Message) -> List<Piece> { button(message, at(12, 384, 216, 38), 14) }

fn card(y: Int, height: Int, color: Role = :card) -> Piece {
  panel(color, at(12, y, 216, height), radius: 12)
}

fn dish_card(dish: Dish, y: Int) -> List<Piece> {
  details: List<Piece> = [
    card(y, 92),
    photo(dish.emoji, 20, y + 16, 60),
    label(:sample(dish.name), :text, bold(13), at(90, y + 14, 128, 18)),
    label(:sample(dish.portion), :muted, regular(10), at(90, y + 33, 128, 14)),
    label(:price(dish.cents), :brand_ink, bold(13), at(90, y + 58, 62, 24)),
  ]

  details + button(:add_button, at(158, y + 58, 62, 24), 11)
}

fn tab(glyph: Glyph, title: Message, color: Role, x: Int) -> List<Piece> {
  [
    icon(glyph, color, x + 31, 396),
    label(:message(title), color, regular(10), at(x + 4, 416, 72, 14), align: :middle),
  ]
}

pub fn menu() -> List<Piece> {
  var pieces = top_bar(96) + [
    label(:app_name, :on_brand, bold(18), at(14, 34, 184, 24)),
    icon(:basket, :on_brand, 206, 36, size: 20),
    label(:message(:greeting), :on_brand, regular(12), at(14, 62, 212, 18)),
    label(:message(:menu_title), :text, bold(15), at(14, 104, 108, 20)),
    label(:message(:dish_count), :muted, regular(11), at(126, 105, 100, 18), align: :end),
  ]

  pieces += dish_card(pierogi, 132) + dish_card(soup, 238)
  pieces += [
    panel(:accent, at(162, 230, 58, 17), radius: 8),
    label(:message(:new_badge), :on_accent, bold(9), at(166, 230, 50, 17), align: :middle),
  ]

  pieces += only_with(:coupons, [
    card(342, 34, color: :accent),
    icon(:ticket, :on_accent, 22, 350),
    label(:message(:coupon_count), :on_accent, bold(12), at(46, 350, 174, 18)),
  ])

  pieces.push(panel(:card, at(0, 388, screen_width, 52)))
  pieces += tab(:cutlery, :menu_title, :brand_ink, 0)
  pieces += tab(:basket, :basket_title, :muted, 80)
  pieces + tab(:person, :account_tab, :muted, 160)
}

fn basket_row(dish: Dish, quantity: Int, y: Int) -> List<Piece> {
  [
    photo(dish.emoji, 20, y, 38),
    label(:sample(dish.name), :text, bold(12), at(66, y + 3, 150, 16)),
    label(:sample("× {quantity}"), :muted, regular(11), at(66, y + 21, 40, 16)),
    label(
      :price(dish.cents * quantity),
      :brand_ink,
      bold(12),
      at(150, y + 21, 68, 16),
      align: :end,
    ),
  ]
}

pub fn basket() -> List<Piece> {
  var pieces = header(:basket_title)
    + [label(:message(:basket_count), :muted, regular(12), at(14, 74, 212, 18)), card(100, 110)]

  pieces += basket_row(pierogi, 1, 110) + basket_row(soup, 2, 160)
  pieces += [
    card(218, 44),
    label(:message(:total_label), :text, bold(14), at(24, 230, 112, 20)),
    label(:price(10450), :text, bold(14), at(140, 230, 78, 20), align: :end),
  ]

  pieces += only_with(:delivery, [
    card(270, 38),
    icon(:bike, :accent_ink, 24, 280),
    label(:message(:delivery_title), :text, regular(12), at(50, 280, 116, 18)),
    label(:price(0), :accent_ink, bold(12), at(170, 280, 48, 18), align: :end),
  ])

  pieces += only_with(:loyalty, [
    card(338, 34, color: :stamp_card),
    icon(:stamp(0), :stamp, 22, 347, size: 16),
    label(:message(:stamps_earned), :stamp, bold(11), at(46, 346, 174, 18)),
  ])

  pieces + main_button(:pay_button)
}

fn street_map() -> List<Piece> {
  var pieces: List<Piece> = [card(76, 152)]
  for x in [52, 116, 180] { pieces.push(panel(:background, at(x, 76, 10, 152))) }
  for y in [110, 180] { pieces.push(panel(:background, at(12, y, 216, 10))) }
  pieces + [
    panel(:accent_ink, at(57, 183, 66, 4), radius: 2),
    panel(:accent_ink, at(119, 113, 4, 74), radius: 2),
    panel(:accent_ink, at(119, 113, 62, 4), radius: 2),
    panel(:accent, at(42, 170, 30, 30), radius: 15),
    icon(:bike, :on_accent, 48, 176),
    panel(:brand, at(185, 100, 30, 30), radius: 15),
    icon(:home, :on_brand, 191, 106),
  ]
}

pub fn delivery() -> List<Piece> {
  progress: List<Piece> = [
    card(238, 132),
    label(:message(:arrival), :text, bold(16), at(24, 252, 192, 22)),
    label(:message(:minutes_left), :accent_ink, bold(12), at(24, 278, 192, 18)),
    panel(:background, at(24, 308, 192, 8), radius: 4),
    panel(:accent_ink, at(24, 308, 128, 8), radius: 4),
    icon(:pin, :muted, 24, 334, size: 16),
    label(:message(:distance), :muted, regular(11), at(46, 333, 170, 18)),
  ]

  header(:delivery_title) + street_map() + progress + main_button(:call_button)
}

pub fn stamps() -> List<Piece> {
  var pieces = header(:loyalty_title) + [
    card(78, 176, color: :stamp_card),
    label(:message(:stamp_count), :stamp, bold(15), at(26, 94, 188, 22)),
  ]

  for place in 0..15 {
    pieces.push(
      icon(:stamp(place + 1), :stamp, 26 + place % 5 * 40, 130 + place / 5 * 38, size: 28)
    )
  }

  pieces += [
    card(266, 84),
    photo("🍰", 22, 280, 56),
    label(:sample("Sernik"), :text, bold(14), at(90, 288, 128, 20)),
    label(:price(0), :accent_ink, bold(13), at(90, 310, 128, 18)),
  ]

  pieces + main_button(:reward_button)
}

fn coupon(y: Int, fill: Role, title: Role, detail: Role) -> List<Piece> {
  [
    card(y, 124, color: fill),
    icon(:ticket, title, 26, y + 14, size: 22),
    label(:message(:discount), title, bold(20), at(26, y + 42, 188, 26)),
    label(:message(:coupon_code), detail, bold(12), at(26, y + 72, 188, 18)),
    label(:message(:days_left), detail, regular(11), at(26, y + 93, 188, 16)),
  ]
}

pub fn coupons() -> List<Piece> {
  var pieces = header(:coupons_title)
  pieces.push(label(:message(:coupon_count), :muted, regular(12), at(14, 74, 212, 18)))
  pieces += coupon(100, :accent, :on_accent, :on_accent) + coupon(236, :card, :accent_ink, :muted)
  pieces + main_button(:coupon_button)
}

fn time_chip(time: Str, area: Area) -> List<Piece> {
  is_chosen = time == "18:45"
  [
    panel(if is_chosen { :brand } else { :card }, area, radius: 10),
    label(:sample(time), if is_chosen { :on_brand } else { :text }, bold(12), area, align: :middle),
  ]
}

pub fn booking() -> List<Piece> {
  var pieces = header(:booking_title) + [
    card(78, 148),
    photo("🍽️", 84, 92, 72),
    icon(:people, :brand_ink, 24, 184),
    label(:message(:party), :text, bold(14), at(50, 183, 168, 20)),
    label(:message(:tables_left), :accent_ink, bold(12), at(14, 240, 212, 18)),
  ]

  for place, time in ["18:30", "18:45", "19:00", "19:15", "19:30", "19:45"] {
    pieces += time_chip(time, at(12 + place % 3 * 74, 268 + place / 3 * 46, 68, 38))
  }

  pieces + main_button(:book_button)
}
