// Works out what a reader sees in a map, by painting its shapes in order as a browser does.

data Style { fill: Text = "none", stroke_width: F64 = 0.0, is_crisp: Bool = false }

fn attribute(tag: Str, name: Str) -> Str? { (try tag.cut_text(" {name}=\"").1).cut('"').0 }

fn number(tag: Str, name: Str) -> F64 {
  attribute(tag, name)?.to_float() else panic("the tag has that number")
}

fn Style.inside(self, tag: Str) -> Style {
  Style {
    fill: attribute(tag, "fill") else @fill[..],
    stroke_width: attribute(tag, "stroke-width")?.to_float() else @stroke_width,
    is_crisp: @is_crisp or attribute(tag, "shape-rendering") == "crispEdges",
  }
}

// Returns the color on top at a point, in pixels from the wafer's center, or else "outline" or
// "label". `drawing` is the SVG that follows the wafer's circle.
pub fn seen_at(drawing: Str, x: F64, y: F64) -> Text {
  var seen = "wafer", groups: List<Style> = [Style {}]
  for tag in drawing.split('<') {
    style = (groups.last() else break).inside(tag)
    if tag.starts_with("g ") or tag.starts_with("g>") {
      groups.push(style)
    } else if tag.starts_with("/g>") {
      _ = groups.pop()
    } else if tag.starts_with("rect ") {
      (across, down) = (x - number(tag, "x"), y - number(tag, "y"))
      (width, height) = (number(tag, "width"), number(tag, "height"))
      depth = min(min(across, width - across), min(down, height - down))

      // A crisp shape is only painted on the pixels whose centers it covers, and there may be none.
      may_vanish = style.is_crisp and min(width, height) < 1.0
      if depth >= 0.0 and style.fill != "none" and not may_vanish { seen = style.fill }
      if depth.abs() < style.stroke_width / 2.0 { seen = "outline" }
    } else if tag.starts_with("text ") {
      half_width = 4.0 * F64((tag.cut('>').1 else "").size)
      rise = number(tag, "y") - y
      if (x - number(tag, "x")).abs() < half_width and -1.0 < rise < 10.0 { seen = "label" }
    }
  }

  seen
}

// Where a line of text or a wafer lies, in pixels from the picture's top left corner.
pub data Extent { text: Text, left: F64, top: F64, right: F64, bottom: F64 }

pub fn Extent.overlaps(self, other: Extent) -> Bool {
  @left < other.right and other.left < @right and @top < other.bottom and other.top < @bottom
}

// The whole picture, and each wafer and text in it.
pub data Layout { width: F64, height: F64, extents: List<Extent> }

// Returns about how wide text is in DejaVu Sans, for a font size of 1. That's wider than Helvetica
// and Arial, and often stands in where they're missing.
fn width_of(text: Str) -> F64 {
  var width = 0.0
  for char in text.chars {
    width += match char {
      ' ' | ',' | '.' | ':' | '·' | 'i' | 'j' | 'l' => 0.32
      '-' | 'f' | 'r' | 't' => 0.41
      'm' | 'w' | '%' => 0.97
      else => 0.636
    }
  }

  width
}

// What a group passes on to the shapes in it.
data Frame { x: F64 = 0.0, y: F64 = 0.0, font_size: F64 = 16.0 }

fn Frame.inside(self, tag: Str) -> Frame {
  offset = attribute(tag, "transform")?.trim_prefix("translate(").trim_suffix(")") else "0 0"
  [some(x), some(y)] = offset.words().map(word => word.to_float()) else panic("it's a translation")
  Frame { x: @x + x, y: @y + y, font_size: attribute(tag, "font-size")?.to_float() else @font_size }
}

fn Frame.text_extent(self, tag: Str) -> Extent {
  text = tag.cut('>').1 else panic("the tag is closed")
  width = @font_size * width_of(text)
  share_before = match attribute(tag, "text-anchor") else "start" {
    "middle" => 0.5
    "end" => 1.0
    else => 0.0
  }

  left = @x + (attribute(tag, "x")?.to_float() else 0.0) - share_before * width
  baseline = @y + (attribute(tag, "y")?.to_float() else 0.0)
  (top, bottom) = (baseline - @font_size, baseline + @font_size / 4.0)
  Extent { text, left, top, right: left + width, bottom }
}

pub fn layout_of(svg: Str) -> Layout {
  var extents = List<Extent>(), groups: List<Frame> = [Frame {}]
  for tag in svg.split('<') {
    frame = (groups.last() else panic("the groups nest")).inside(tag)
    if tag.starts_with("g ") or tag.starts_with("g>") {
      groups.push(frame)
    } else if tag.starts_with("/g>") {
      _ = groups.pop()
    } else if tag.starts_with("text ") {
      extents.push(frame.text_extent(tag))
    } else if tag.starts_with("circle ") {
      (x, y, r) = (frame.x, frame.y, number(tag, "r"))
      extents.push(Extent { text: "wafer", left: x - r, top: y - r, right: x + r, bottom: y + r })
    }
  }

  Layout { width: number(svg, "width"), height: number(svg, "height"), extents }
}
