// Works out what a reader sees in a map, by painting its shapes in order as a browser does.

data Style { fill: Text = "none", stroke_width: F64 = 0.0, is_crisp: Bool = false }

fn attribute(tag: Str, name: Str) -> Str? { (try tag.cut_text(" {name}=\"").1).cut('"').0 }

fn number(tag: Str, name: Str) -> F64 {
  attribute(tag, name)?.to_float() else panic("the tag has that number")
}

fn Style.inside(self, tag: Str) -> Style {
  Style {
    fill: attribute(tag, "fill") else @fill[..],
    stroke_width: attribute(tag, "stroke-width")?.to_float() else @stroke_width,
    is_crisp: @is_crisp or attribute(tag, "shape-rendering") == "crispEdges",
  }
}

// Returns the color on top at a point, in pixels from the wafer's center, or else "outline" or
// "label". `drawing` is the SVG that follows the wafer's circle.
pub fn seen_at(drawing: Str, x: F64, y: F64) -> Text {
  var seen = "wafer", groups: List<Style> = [Style {}]
  for tag in drawing.split('<') {
    style = (groups.last() else break).inside(tag)
    if tag.starts_with("g ") or tag.starts_with("g>") {
      groups.push(style)
    } else if tag.starts_with("/g>") {
      _ = groups.pop()
    } else if tag.starts_with("rect ") {
      (across, down) = (x - number(tag, "x"), y - number(tag, "y"))
      (width, height) = (number(tag, "width"), number(tag, "height"))
      depth = min(min(across, width - across), min(down, height - down))

      // A crisp shape is only painted on the pixels whose centers it covers, and there may be none.
      may_vanish = style.is_crisp and min(width, height) < 1.0
      if depth >= 0.0 and style.fill != "none" and not may_vanish { seen = style.fill }
      if depth.abs() < style.stroke_width / 2.0 { seen = "outline" }
    } else if tag.starts_with("text ") {
      half_width = 4.0 * F64((tag.cut('>').1 else "").size)
      rise = number(tag, "y") - y
      if (x - number(tag, "x")).abs() < half_width and -1.0 < rise < 10.0 { seen = "label" }
    }
  }

  seen
}
