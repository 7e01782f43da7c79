// Finds the parts of the program's pictures, so that a test can ask for them by name.
import ./svg { Element }

pub data Picture { root: Element }

pub fn Picture.of(source: Str) -> Picture { Picture { root: svg.parse(source) } }

// Returns its width and its height.
pub fn Picture.size(self) -> (F64, F64) {
  frame = @root.only("svg")
  (width, height) = (frame.number("width"), frame.number("height"))
  expect frame.tag.contains(" viewBox=\"0 0 {width} {height}\"")
  (width, height)
}

// Returns the title, and then each line under it.
pub fn Picture.heading(self) -> List<Element> {
  @root.only("svg").children.filter(child => child.matches("text"))
}

pub fn Picture.title(self) -> Text { @heading()[0].text }

pub fn Picture.subtitles(self) -> List<Text> {
  @root.all(`text font-size="13" fill="#566070"`).map(line => line.text)
}

// Returns the table's cells, row by row. A rule ends each row, and only the first is bold.
pub fn Picture.cells(self) -> List<List<Element>> {
  var rows = List<List<Element>>(), row = List<Element>()
  for child in @root.only(`g font-size="14"`).children {
    if child.matches("line") {
      rows.push(replace(edit row, []))
    } else {
      expect child.matches("text font-weight=\"{if rows.is_empty() { "bold" } else { "normal" }}\"")
      row.push(child)
    }
  }

  expect row.is_empty()
  rows
}

pub fn Picture.table_rows(self) -> List<List<Text>> {
  @cells().map(row => row.map(cell => cell.text))
}

// Describes each legend by the label and the color at its left end, and those at its right end.
pub fn Picture.legends(self) -> List<Text> {
  @root.groups_with(`text y="35"`).map(key => {
    [low, high] = key.all(`text y="35" font-size="12"`) else panic("it has two labels")
    expect low.number("x") == 0.0 and high.matches(`text x="320" text-anchor="end"`)

    left = key.only(`rect x="0" y="8" width="5" height="12"`)
    right = key.only(`rect x="315" y="8" width="5" height="12"`)
    "{low.text} {left.style.fill} to {high.text} {right.style.fill}"
  })
}

// A map of the comparison, with the two lines above it.
pub data Panel { corner: (F64, F64), title: Text, subtitle: Text, map: WaferMap }

pub fn Picture.panels(self) -> List<Panel> {
  @root.groups_with(`text x="190" font-size="14"`).map(panel => {
    [title, subtitle, group] = panel.children else panic("a panel has three parts")
    Panel {
      corner: panel.style.origin,
      title: title.text,
      subtitle: subtitle.text,
      map: WaferMap { group },
    }
  })
}

// Returns the map of a picture that has just one.
pub fn Picture.map(self) -> WaferMap {
  [group] = @root.groups_with("circle") else panic("it has one map")
  WaferMap { group }
}

// A wafer and all that's drawn on it. Its places are in pixels from its center.
pub data WaferMap { group: Element }

fn WaferMap.blocks(self) -> List<Element> { @group.only(`g shape-rendering="crispEdges"`).children }

pub fn WaferMap.fills(self) -> List<Text> { @blocks().map(block => block.style.fill) }

pub fn WaferMap.block_areas(self) -> List<Area> { @blocks().map(area_of) }

pub fn WaferMap.mark_widths(self) -> List<F64> {
  @group.only(`g pointer-events="none"`).children.map(mark => mark.number("width"))
}

// A die that has no room for a label has none.
pub data Die { area: Area, tooltip: Text, label: Label? }
pub data Label { text: Text, x: F64, y: F64 }

pub fn WaferMap.dies(self) -> List<Die> {
  @group.groups_with("title").map(die => {
    outline = die.only("rect")
    expect outline.style.fill == "none"

    label: Label? = if die.all("text").is_empty() {
      none
    } else {
      line = die.only(`text paint-order="stroke"`)
      Label { text: line.text, x: line.number("x"), y: line.number("y") }
    }

    Die { area: area_of(outline), tooltip: die.only("title").text, label }
  })
}

pub fn WaferMap.tooltips(self) -> List<Text> { @dies().map(die => die.tooltip) }

pub fn WaferMap.labels(self) -> List<Text> { @dies().filter_map(die => die.label?.text) }

// Returns what it says, whatever size it's drawn at.
pub fn WaferMap.contents(self) -> List<List<Text>> { [@fills(), @tooltips(), @labels()] }

// A rectangle's left, top, width and height.
pub type Area = (F64, F64, F64, F64)

fn area_of(rect: Element) -> Area {
  expect rect.matches("rect")
  (rect.number("x"), rect.number("y"), rect.number("width"), rect.number("height"))
}
