// Works out what a reader sees in a picture, as a browser would draw it: what's on top at a point
// of a map, and how much room each text and each wafer takes.
import ./svg { Element }

// Returns the color on top at a point, in pixels from the wafer's center, or else "outline" or
// "label". `map` is the group that the wafer is drawn in.
pub fn seen_at(map: Element, x: F64, y: F64) -> Text {
  painted = map.all_where(shape => paint_at(shape, x, y) is not none)
  top = painted.last() else return "wafer"
  paint_at(top, x, y) else panic("it's painted there")
}

// Returns none if the shape leaves that point as it was.
fn paint_at(shape: Element, x: F64, y: F64) -> Text? {
  (across, down) = (x - shape.number("x"), y - shape.number("y"))
  if shape.matches("text") {
    if across.abs() < 4.0 * F64(shape.text.size) and -10.0 < down < 1.0 { return "label" }
  } else if shape.matches("rect") {
    (width, height) = (shape.number("width"), shape.number("height"))
    depth = min(min(across, width - across), min(down, height - down))
    if depth.abs() < shape.style.stroke_width / 2.0 { return "outline" }

    // A crisp shape is only painted on the pixels whose centers it covers, and there may be none.
    may_vanish = shape.style.is_crisp and min(width, height) < 1.0
    if depth >= 0.0 and shape.style.fill != "none" and not may_vanish { return shape.style.fill }
  }

  none
}

// Where a line of text or a wafer lies, in pixels from the picture's top left corner.
pub data Extent { text: Text, left: F64, top: F64, right: F64, bottom: F64 }

pub fn Extent.overlaps(self, other: Extent) -> Bool {
  @left < other.right and other.left < @right and @top < other.bottom and other.top < @bottom
}

// Returns the room that each text and each wafer in a picture takes.
pub fn extents_in(picture: Element) -> List<Extent> {
  picture.all("text").map(text_extent) + picture.all("circle").map(wafer_extent)
}

fn wafer_extent(circle: Element) -> Extent {
  ((x, y), r) = (circle.style.origin, circle.number("r"))
  Extent { text: "wafer", left: x - r, top: y - r, right: x + r, bottom: y + r }
}

fn text_extent(line: Element) -> Extent {
  ((x, y), font_size) = (line.style.origin, line.style.font_size)
  width = font_size * width_of(line.text)
  share_before = if line.matches(`text text-anchor="middle"`) {
    0.5
  } else if line.matches(`text text-anchor="end"`) {
    1.0
  } else {
    0.0
  }

  (left, baseline) = (x + line.number("x") - share_before * width, y + line.number("y"))
  (top, bottom) = (baseline - font_size, baseline + font_size / 4.0)
  Extent { text: line.text, left, top, right: left + width, bottom }
}

// Returns about how wide text is in DejaVu Sans, for a font size of 1. That's wider than Helvetica
// and Arial, and often stands in where they're missing.
fn width_of(text: Str) -> F64 {
  var width = 0.0
  for char in text.chars {
    width += match char {
      ' ' | ',' | '.' | ':' | '·' | 'i' | 'j' | 'l' => 0.32
      '-' | 'f' | 'r' | 't' => 0.41
      'm' | 'w' | '%' => 0.97
      else => 0.636
    }
  }

  width
}
