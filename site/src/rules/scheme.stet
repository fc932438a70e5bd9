// A brand's colors, and the contrast that's asked of them.
import colors { Color }
import json { Json }

// The app is designed in two tones, and a deep color only ever has to stand out from a pale one. A
// dark theme swaps the two. That's why there's always a scheme that passes.
pub table Role | title: Str    | usage: Str                       | is_deep: Bool {
  brand        | "Brand"       | "Headers, buttons and prices"    | true
  on_brand     | "Button text" | "Words on headers and buttons"   | false
  brand_ink    | "Brand ink"   | "Prices, icons and outlines"     | true
  accent       | "Accent"      | "Badges, coupons and the route"  | true
  on_accent    | "Badge text"  | "Words on badges and coupons"    | false
  accent_ink   | "Accent ink"  | "Offers, outlines and the route" | true
  background   | "Background"  | "Behind everything"              | false
  card         | "Cards"       | "Dishes, panels and the tab bar" | false
  text         | "Text"        | "Headings and names"             | true
  muted        | "Quiet text"  | "Details and idle tabs"          | true
  stamp_card   | "Stamp card"  | "The loyalty card"               | true
  stamp        | "Stamps"      | "Stamps and words on that card"  | false
}

pub Role is Json

// The color that's there only to be read on this one.
pub table Role.words(self) -> Role? {
  :brand      => :on_brand
  :accent     => :on_accent
  :stamp_card => :stamp
  else        => none
}

// The two colors that a client is known by. Each fills shapes, and leaves thin things to its ink.
pub table Fill | role: Role | ink: Role   | shapes: Str {
  brand        | :brand     | :brand_ink  | "Headers and buttons"
  accent       | :accent    | :accent_ink | "Badges and coupons"
}

pub fn Fill.words(self) -> Role { @role.words() else panic("every fill has words on it") }

pub table Role.as_fill(self) -> Fill? {
  :brand  => :brand
  :accent => :accent
  else    => none
}

// The fill that this is the ink of.
pub table Role.inked_fill(self) -> Fill? {
  :brand_ink  => :brand
  :accent_ink => :accent
  else        => none
}

// What shows through a see-through color would change its contrast.
pub type Solid = Color where it.alpha() == 255

pub data Scheme is Json {
  brand: Solid,
  on_brand: Solid,
  accent: Solid,
  on_accent: Solid,
  background: Solid,
  card: Solid,
  text: Solid,
  muted: Solid,
  stamp_card: Solid,
  stamp: Solid,
  brand_ink: Solid? = none,
  accent_ink: Solid? = none,
  is_brand_outlined: Bool = false,
  is_accent_outlined: Bool = false,
}

// An ink that follows its fill has none.
pub fn Scheme.own_color(self, role: Role) -> Solid? {
  match role {
    :brand => @brand
    :on_brand => @on_brand
    :brand_ink => @brand_ink
    :accent => @accent
    :on_accent => @on_accent
    :accent_ink => @accent_ink
    :background => @background
    :card => @card
    :text => @text
    :muted => @muted
    :stamp_card => @stamp_card
    :stamp => @stamp
  }
}

pub fn Scheme.follows(self, role: Role) -> Bool { @own_color(role) is none }

// While an ink follows its fill, the two are one color, which goes by the fill's name.
pub fn Scheme.source(self, role: Role) -> Role {
  claim not @follows(result)

  match role {
    :brand_ink if @brand_ink is none => :brand
    :accent_ink if @accent_ink is none => :accent
    else => role
  }
}

pub fn Scheme.color(self, role: Role) -> Solid {
  @own_color(@source(role)) else panic("a fill always has a color")
}

// All but the inks that follow.
pub fn Scheme.own_roles(self) -> List<Role> { Role.all.filter(role => not @follows(role)) }

pub fn Scheme.set_color(edit self, role: Role, color: Solid) {
  claim every other: Role {
    @own_color(other) == (if other == role { some(color) } else { old @own_color(other) })
      and @is_outlined(other) == old @is_outlined(other)
  }

  match role {
    :brand => @brand = color
    :on_brand => @on_brand = color
    :brand_ink => @brand_ink = color
    :accent => @accent = color
    :on_accent => @on_accent = color
    :accent_ink => @accent_ink = color
    :background => @background = color
    :card => @card = color
    :text => @text = color
    :muted => @muted = color
    :stamp_card => @stamp_card = color
    :stamp => @stamp = color
  }
}

pub fn Scheme.with_color(self, role: Role, color: Solid) -> Scheme {
  claim every other: Role {
    result.own_color(other) == (if other == role { some(color) } else { @own_color(other) })
      and result.is_outlined(other) == @is_outlined(other)
  }

  var changed = self
  changed.set_color(role, color)
  changed
}

pub fn Scheme.set_following(edit self, fill: Fill) {
  match fill {
    :brand => @brand_ink = none
    :accent => @accent_ink = none
  }
}

// Only a fill can be.
pub fn Scheme.is_outlined(self, role: Role) -> Bool {
  (role == :brand and @is_brand_outlined) or (role == :accent and @is_accent_outlined)
}

pub fn Scheme.set_outlined(edit self, fill: Fill, is_outlined: Bool) {
  match fill {
    :brand => @is_brand_outlined = is_outlined
    :accent => @is_accent_outlined = is_outlined
  }
}

// The same inks follow and the same fills are outlined, so the same pairs of colors meet.
pub fn Scheme.is_drawn_like(self, other: Scheme) -> Bool {
  Fill.all.all(fill => {
    @follows(fill.ink) == other.follows(fill.ink)
      and @is_outlined(fill.role) == other.is_outlined(fill.role)
  })
}

pub fn changed_roles(from: Scheme, to: Scheme) -> List<Role> {
  Role.all.filter(role => from.own_color(role) != to.own_color(role))
}

// A fill does less once its ink has a color of its own.
pub fn Scheme.usage(self, role: Role) -> Str {
  if role.as_fill() is some(fill) and not @follows(fill.ink) { fill.shapes } else { role.usage }
}

// Two colors that meet: `figure` is drawn on `ground`. It may be words, an icon or a whole shape.
pub data Pair { figure: Role, ground: Role }

pub fn Pair.has(self, role: Role) -> Bool { @figure == role or @ground == role }

// The pair as the client knows it, with each ink that follows named for its fill.
pub fn Scheme.named(self, pair: Pair) -> Pair {
  claim not @follows(result.figure) and not @follows(result.ground)
  claim @color(result.figure) == @color(pair.figure)
    and @color(result.ground) == @color(pair.ground)

  Pair { figure: @source(pair.figure), ground: @source(pair.ground) }
}

pub table Limit | ratio: F64 | title: Str | summary: Str {
  basic         | 3.0        | "3:1"      | "Large text only"
  standard      | 4.5        | "4.5:1"    | "WCAG AA"
  strict        | 7.0        | "7:1"      | "WCAG AAA"
}

pub Limit is Json

// How much light each of a channel's 256 levels stands for.
const light: List<F64> = List.filled_by(256, level => colors.srgb_to_linear(F64(level) / 255.0))

fn luminance(color: Solid) -> F64 {
  0.2126 * light[color.red()] + 0.7152 * light[color.green()] + 0.0722 * light[color.blue()]
}

// WCAG 2's ratio. Stet's `palette.contrast` keeps six decimals of each level, which lets a few
// colors pass that are just under a limit.
pub fn contrast_between(a: Solid, b: Solid) -> F64 {
  (first, second) = (luminance(a) + 0.05, luminance(b) + 0.05)
  max(first, second) / min(first, second)
}

pub fn Scheme.contrast(self, pair: Pair) -> F64 {
  contrast_between(@color(pair.figure), @color(pair.ground))
}

pub fn Scheme.passes(self, pair: Pair, limit: Limit) -> Bool { @contrast(pair) >= limit.ratio }

pub fn Scheme.passes_all(self, pairs: [Pair], limit: Limit) -> Bool {
  pairs.all(pair => @passes(pair, limit))
}

// This rounds down, so that a pair which fails 4.5:1 is never said to have it.
pub fn write_ratio(ratio: F64) -> Text { "{((ratio * 100.0).floor() / 100.0).to_fixed(2)}:1" }

pub fn rgb(value: u32) -> Solid {
  colors.rgb(u8.wrap(value >> 16), u8.wrap(value >> 8), u8.wrap(value))
}

pub fn hex(color: Solid) -> Text { "#{Int(color.rgba >> 8).hex(6)}".upper_ascii() }

// The agency's own colors, which pass even the strict limit.
pub const plain_scheme = Scheme {
  brand: rgb(0x1f4a8a),
  on_brand: rgb(0xffffff),
  accent: rgb(0x8f2450),
  on_accent: rgb(0xffffff),
  background: rgb(0xf1f3f7),
  card: rgb(0xffffff),
  text: rgb(0x171b24),
  muted: rgb(0x494f5c),
  stamp_card: rgb(0x14284b),
  stamp: rgb(0xffd772),
}
