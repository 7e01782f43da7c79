// Draws a wafer with a color for each block.
import colors { Color }
import markup
import ./process { Site }
import ./wafer { Rectangle, Wafer }

// What to show.
pub data Shading {
  fills: List<Color>,  // by block number
  die_labels: List<Text>,
  die_tooltips: List<Text>,
  marked: List<Size> = [],  // the blocks that have to be seen, however small they are
}

// Draws the wafer `diameter` pixels wide, around the origin.
pub fn draw(layout: Wafer, sites: [Site], shading: Shading, diameter: F64) -> Html {
  scale = diameter / wafer.to_float(layout.diameter)
  radius = diameter / 2.0
  blocks = List.filled_by(sites.size, number => {
    block(scaled(sites[number].area, scale), shading.fills[number])
  })

  outlines = layout.dies().map(outline => scaled(outline, scale))
  dies = List.filled_by(outlines.size, number => {
    die(outlines[number], shading.die_labels[number], shading.die_tooltips[number])
  })

  street = min(1.5, 0.06 * scale * wafer.to_float(min(layout.die_width, layout.die_height)))
  """
    <circle r="{radius}" fill="#dde1e7" stroke="#9aa3af"/>
    <g shape-rendering="crispEdges">
    {blocks}</g>
    <g fill="none" stroke="#dde1e7" stroke-width="{rounded(street)}" pointer-events="all">
    {dies}</g>
    <g pointer-events="none">
    {marks(sites, shading, scale, diameter)}</g>
    """
}

// A label or an outline can't cover a block that's this many pixels each way.
const always_seen = 16.0

// Returns a square to draw over everything else, for each marked block that could be hidden. When
// there are many they shrink, so that they never cover more than about 1% of the wafer.
fn marks(sites: [Site], shading: Shading, scale: F64, diameter: F64) -> List<Html> {
  small = shading.marked.filter(number => {
    scale * min(sites[number].area.width, sites[number].area.height) < always_seen
  })

  small.map(number => {
    side = min(3.0, 0.1 * diameter / F64(small.size).sqrt())
    (x, y) = scaled(sites[number].area, scale).center()
    square = Rectangle { left: x - side / 2.0, top: y - side / 2.0, width: side, height: side }
    block(square, shading.fills[number])
  })
}

fn scaled(area: Rectangle, scale: F64) -> Rectangle {
  Rectangle {
    left: area.left * scale,
    top: area.top * scale,
    width: area.width * scale,
    height: area.height * scale,
  }
}

// A thousandth of a pixel is finer than anyone will zoom, and keeps the file small.
fn rounded(pixels: F64) -> F64 { (pixels * 1000.0).round() / 1000.0 }

// Rounds the edges and not the size, so that neighbors still meet.
fn snapped(area: Rectangle) -> Rectangle {
  (left, top) = (rounded(area.left), rounded(area.top))
  width = rounded(rounded(area.left + area.width) - left)
  height = rounded(rounded(area.top + area.height) - top)
  Rectangle { left, top, width, height }
}

fn block(area: Rectangle, fill: Color) -> Html {
  Rectangle { left, top, width, height } = snapped(area)
  "<rect x=\"{left}\" y=\"{top}\" width=\"{width}\" height=\"{height}\" fill=\"{fill}\"/>\n"
}

fn die(outline: Rectangle, label: Str, tooltip: Str) -> Html {
  Rectangle { left, top, width, height } = snapped(outline)
  (x, y) = outline.center()

  // A label is left out unless it fits, at about 7 pixels a character, with some of the die
  // showing.
  text: Html = if width < 7.0 * F64(max(label.size, 4)) + 16.0 or height < 24.0 {
    ""
  } else {
    """
      <text x="{rounded(x)}" y="{rounded(y + 4.0)}" font-size="12" font-weight="bold"
        text-anchor="middle" fill="#ffffff" stroke="#1f2733" stroke-width="2.5"
        stroke-linejoin="round" paint-order="stroke">{label}</text>
      """
  }

  """
    <g><title>{tooltip}</title>
    <rect x="{left}" y="{top}" width="{width}" height="{height}"/>{text}</g>

    """
}
