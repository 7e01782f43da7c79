// Reads the program's SVG into a tree of elements, which is all that the tests of pictures look at.

// How an element is drawn, given its own attributes and those of the groups around it.
pub data Style {
  origin: (F64, F64) = (0.0, 0.0),  // what its x and y count from, in the whole picture
  fill: Text = "none",
  stroke_width: F64 = 0.0,
  is_crisp: Bool = false,
  font_size: F64 = 16.0,
}

pub data Element {
  tag: Text = "",   // its name and attributes, as they're written
  text: Text = "",  // what lies between that tag and the next one
  style: Style = Style {},
  children: List<Element> = [],
}

// Returns an element with no tag, whose children are the outermost ones in `source`.
pub fn parse(source: Str) -> Element {
  var open: List<Element> = [Element {}]
  for piece in source.split('<') {
    (tag, some(text)) = piece.cut('>') else continue
    if not tag.starts_with("/") {
      open.push(Element { tag, text, style: open[open.size - 1].style.inside(tag) })
    }

    if tag.starts_with("/") or tag.ends_with("/") {
      closed = open.pop() else panic("the tags nest")
      open[open.size - 1].children.push(closed)
    }
  }

  expect open.size == 1
  open.remove(0)
}

fn attribute(tag: Str, name: Str) -> Str? { (try tag.cut_text(" {name}=\"").1).cut('"').0 }

fn Style.inside(self, tag: Str) -> Style {
  offset = attribute(tag, "transform")?.trim_prefix("translate(").trim_suffix(")") else "0 0"
  [some(x), some(y)] = offset.words().map(word => word.to_float()) else panic("it's a translation")
  Style {
    origin: (@origin.0 + x, @origin.1 + y),
    fill: attribute(tag, "fill") else @fill[..],
    stroke_width: attribute(tag, "stroke-width")?.to_float() else @stroke_width,
    is_crisp: @is_crisp or attribute(tag, "shape-rendering") == "crispEdges",
    font_size: attribute(tag, "font-size")?.to_float() else @font_size,
  }
}

// As in SVG, a number that's left out is 0.
pub fn Element.number(self, name: Str) -> F64 {
  (attribute(@tag, name) else "0").to_float() else panic("it's a number")
}

// A pattern is a name, and then any attributes that the element has to have, as in `text y="35"`.
pub fn Element.matches(self, pattern: Str) -> Bool {
  (name, attributes) = pattern.cut(' ')
  @tag.cut(' ').0 == name and (attributes else "").words().all(pair => @tag.contains(" {pair}"))
}

// Returns the elements inside this one that pass a test, at any depth, in the order of painting.
pub fn Element.all_where(self, is_wanted: fn(Element) -> Bool) -> List<Element> {
  var found = List<Element>()
  for child in @children {
    if is_wanted(child) { found.push(child) }
    found.append(child.all_where(is_wanted))
  }

  found
}

pub fn Element.all(self, pattern: Str) -> List<Element> {
  @all_where(element => element.matches(pattern))
}

pub fn Element.only(self, pattern: Str) -> Element {
  [found] = @all(pattern) else panic("there should be exactly one {pattern}")
  found
}

// Returns the groups inside this element that have a child which matches.
pub fn Element.groups_with(self, pattern: Str) -> List<Element> {
  @all_where(group => group.children.any(child => child.matches(pattern)))
}

test "an element has the style and the origin of the groups around it" {
  drawing = parse("""
    <g transform="translate(1 2)" fill="red"><g transform="translate(10 20)">
    <rect x="5"/><text fill="blue">hi</text></g></g><rect x="6"/>
    """)
  expect drawing.all("rect").map(rect => rect.style)
    == [Style { origin: (11.0, 22.0), fill: "red" }, Style {}]
  expect drawing.only(`text fill="blue"`).text == "hi" and drawing.all(`text fill="red"`).is_empty()
  expect drawing.groups_with("text").map(group => group.children.size) == [2]
}
