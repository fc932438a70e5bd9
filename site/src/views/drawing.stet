// Draws a sample screen, or a part of one, in a client's colors and wording.
import icons { Icon }
import ../rules/intake { Intake }
import ../rules/layout { Area, Glyph, Label, Piece, at, screen_height, screen_width }
import ../rules/preview { Preview }
import ../rules/screens { Screen }

pub const whole_screen = at(0, 0, screen_width, screen_height)

// `window` is the part that shows, and `children` are drawn over it. `on.point` is a shortcut for
// the mouse, so the pieces aren't controls.
pub view Drawing(
  screen: Screen,
  intake: Intake,
  preview: Preview,
  window: Area,
  on.point: Piece,
  children: view(),
  ...svg,
) {
  <svg
    class="drawing"
    viewBox="{window.x} {window.y} {window.width} {window.height}"
    lang={preview.language.code}
    ...
  >
    for index, piece in screen.pieces() key index {
      if intake.draws(piece) and piece.area.overlaps(window) {
        <Painted
          piece={piece}
          intake={intake}
          preview={preview}
          role="presentation"
          on.click={on.point(piece)}
        />
      }
    }
    children()
  </svg>
}

view Painted(piece: Piece, intake: Intake, preview: Preview, ...g) {
  area = piece.area

  <g style.color={piece.color.map(role => intake.scheme.color(role))} ...>
    match piece.shape {
      :panel(radius) => <rect
        x={area.x}
        y={area.y}
        width={area.width}
        height={area.height}
        rx={radius}
      />
      :label(label) => <Lettering
        label={label}
        area={area}
        text={preview.lettering(label, area.width, intake)}
      />
      :icon(glyph) => {
        <Icon
          name={drawing_of(glyph)}
          x={area.x}
          y={area.y}
          style.width="{area.width}px"
          style.height="{area.height}px"
          width={area.width}
          height={area.height}
          class.filled={is_filled(glyph, preview)}
        />
      }
      :photo(emoji) => {
        <text
          class="photo"
          x={area.x + area.width / 2}
          y={area.y + area.height * 4 / 5}
          font-size={area.width * 4 / 5}
          text-anchor="middle"
        >
          {emoji}
        </text>
      }
    }
  </g>
}

view Lettering(label: Label, area: Area, text: Str) {
  x = match label.align {
    :start => area.x
    :middle => area.x + area.width / 2
    :end => area.right()
  }

  // This puts the middle of a capital letter in the middle of the area.
  baseline = F64(area.y) + F64(area.height) / 2.0 + F64(label.font.size) * 0.35

  <text
    x={x}
    y={baseline}
    font-size={label.font.size}
    text-anchor={label.align.name}
    class.bold={label.font.is_bold}
  >
    {text}
  </text>
}

fn is_filled(glyph: Glyph, preview: Preview) -> Bool {
  :stamp(place) = glyph else return false
  place <= if preview.count is :whole(number) { number } else { 1 }
}

table drawing_of(glyph: Glyph) -> icons.Drawing {
  :back     => icons.chevron_left
  :basket   => icons.shopping_basket
  :battery  => icons.battery_medium
  :bike     => icons.bike
  :cutlery  => icons.utensils
  :home     => icons.house
  :person   => icons.user
  :people   => icons.users
  :pin      => icons.map_pin
  :ticket   => icons.ticket_percent
  :stamp(_) => icons.star
}

// Points out a piece. The white line under the colored one lets it show on any color.
pub view Ring(area: Area, is_problem: Bool) {
  for is_halo in [true, false] {
    <rect
      class="ring"
      class.halo={is_halo}
      class.problem-ring={is_problem and not is_halo}
      x={area.x - 2}
      y={area.y - 1}
      width={area.width + 4}
      height={area.height + 2}
      rx="4"
    />
  }
}
