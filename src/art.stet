// SVG pictures of the pizza and its parts, in the pizza's own coordinates.
import markup
import math { tau }
import ./geometry { Mark, pizza_radius }
import ./pieces { Vector }
import ./pizza { Kind, Pizza, Topping, cheese_radius }

pub fn translate(to: Vector) -> Text { "translate({to.x.to_fixed(1)} {to.y.to_fixed(1)})" }

pub fn points(outline: [Vector]) -> Text {
  outline.map(corner => "{corner.x.to_fixed(1)},{corner.y.to_fixed(1)}").join(" ")
}

pub fn whole(pizza: Pizza) -> Html {
  // Toppings were placed a piece at a time, and a mat's file mustn't list them that way.
  toppings = pizza.toppings.sorted_by(placed => (placed.at.y, placed.at.x))
  """
    {base()}
    {toppings.map(placed => topping(placed))}
    {pizza.marks.map(shown => mark(shown))}
    """
}

// The crust, the sauce and the cheese. The cheese is plain, so that nothing on it can be mistaken
// for a topping, and pale, so that pencil shows.
pub fn base() -> Html {
  scorches = List.filled_by(29, index => scorch(index))
  """
    <circle r="{pizza_radius - 4}" fill="#ecbb72" stroke="#b9793a" stroke-width="8"/>
    <g fill="#d79a4e">{scorches}</g>
    <polygon points="{points(wavy_circle(cheese_radius + 42, 4.0, 13.0))}" fill="#d2492f"/>
    <polygon points="{points(wavy_circle(cheese_radius + 2, 8.0, 19.0))}" fill="#ffedb0"/>
    """
}

fn scorch(index: Size) -> Html {
  degrees = index * 360 / 29 + index * index % 5
  """
    <ellipse transform="rotate({degrees})" cy="{950 + index * 7 % 16}" rx="{16 + index * 11 % 26}" ry="8"/>
    """
}

fn wavy_circle(least_radius: Int, height: F64, waves: F64) -> List<Vector> {
  List.filled_by(360, degree => {
    turns = F64(degree) / 360.0
    swell = 2.0 + (tau * turns * waves).sin() + (tau * turns * (waves + 12.0) + 1.0).sin()
    Vector { x: F64(least_radius) + height * swell, y: 0.0 }.turned(turns)
  })
}

// A topping's tilt depends only on its position, so the mat and the key agree on it.
pub fn topping(placed: Topping) -> Html {
  tilt = (placed.at.x * 7 + placed.at.y * 13).floor_mod(360)
  """
    <g class="{placed.kind.name}" transform="translate({placed.at.x} {placed.at.y}) rotate({tilt})">{icon(placed.kind)}</g>

    """
}

// Each icon has to stay within `topping_radius` of (0, 0). A cut may be ruled from the edge of a
// dot, so it also has to be hit by any line that comes within `core_radius` plus a dot's radius.
// Their outlines differ, so that they can be told apart in black and white.
pub fn icon(kind: Kind) -> Html {
  match kind {
    :pepperoni => """
      <circle r="62" fill="#c9372c" stroke="#82201a" stroke-width="6"/>
      <path d="M-28-24h1M12-36h1M36-2h1M14 32h1M-28 22h1M-2-2h1" stroke="#f2a08a" stroke-width="14"/>
      """
    :mushroom => """
      <path d="M-17 8L-23 52Q0 64 23 52L17 8Z" fill="#fffaf0" stroke="#6b4a32" stroke-width="6"/>
      <path d="M-59 10C-62-80 62-80 59 10Q56 24 36 21Q0 10-36 21Q-56 24-59 10Z" fill="#d3b391" stroke="#6b4a32" stroke-width="6"/>
      <path d="M-36-12Q-30-36-6-39" fill="none" stroke="#fffaf0" stroke-width="8"/>
      """
    :olive => """
      <ellipse rx="42" ry="37" fill="none" stroke="#2e2a33" stroke-width="30"/>
      <path d="M-40-15Q-30-36-6-38" fill="none" stroke="#8d8799" stroke-width="7"/>
      """
    :pepper => """
      <path d="M-23-23C-30-62 30-62 23-23C62-30 62 30 23 23C30 62-30 62-23 23C-62 30-62-30-23-23Z" fill="none" stroke="#25662b" stroke-width="22"/>
      <path d="M-23-23C-30-62 30-62 23-23C62-30 62 30 23 23C30 62-30 62-23 23C-62 30-62-30-23-23Z" fill="none" stroke="#7cc456" stroke-width="10"/>
      """
    :basil => """
      <path d="M0-62C66-30 66 50 0 58C-66 50-66-30 0-62Z" fill="#3f9142" stroke="#1f5a28" stroke-width="6"/>
      <path d="M0-36V52M0 34L26 12M0 34L-26 12M0 4L20-16M0 4L-20-16" fill="none" stroke="#b4e09c" stroke-width="5"/>
      """
    :pineapple => """
      <path d="M-55-29Q0-78 55-29L38 49Q0 39-38 49Z" fill="#ffc21f" stroke="#a56a00" stroke-width="6"/>
      <path d="M-28-26L-18 26M0-36V24M28-26L18 26" fill="none" stroke="#fff3bd" stroke-width="6"/>
      """
  }
}

// The dot that a ruler is lined up with, and its number.
fn mark(shown: Mark) -> Html {
  """
    <circle class="mark" cx="{shown.at.x}" cy="{shown.at.y}" r="17" stroke="#fff" stroke-width="7"/>
    {number(shown.number, beside(shown))}

    """
}

pub fn beside(shown: Mark) -> Vector { Vector.of(shown.at).times(1.08) }

pub fn number(value: Int, at: Vector) -> Html {
  """
    <text transform="{translate(at)}" y="23" font-size="64" font-weight="bold" font-family="Helvetica, Arial, sans-serif" text-anchor="middle">{value}</text>
    """
}
