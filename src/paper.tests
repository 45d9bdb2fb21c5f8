// Prints an SVG page for the tests: it says what ink ends up where, in real millimeters. Classes
// and ids are dropped, since no reader sees them.
//
// It knows only the SVG that the pages use, and panics at anything else, so that a new attribute
// can't move or hide a mark unnoticed.
import ./geometry { Area, Dot, distance, distance_to_trail }

pub data Page {
  width: F64,
  height: F64,
  margin: F64,  // A browser adds this on every side, and shrinks the page if it no longer fits.
  marks: List<Mark>,  // These are in painting order.
}

const browser_margin = 10.0

pub data Mark {
  shape: Shape,
  fill: Text,
  stroke: Text,
  stroke_width: F64,
  stroke_opacity: F64,
  is_dashed: Bool,
  window: Area,  // Whatever lies outside this is cut off.
}

pub type Shape =
  | box(Area)
  | disc(center: Dot, radius: F64)
  | line(from: Dot, to: Dot)
  | curve(List<Dot>)
  | polygon(List<Dot>)
  | words(text: Text, at: Dot, size: F64)

pub data Words { text: Text, at: Dot, color: Text }

pub fn words_on(page: Page) -> List<Words> {
  page.marks.filter_map(mark => {
    :words(text, at, _) = mark.shape else return none
    Words { text, at, color: mark.fill }
  })
}

pub fn texts_on(page: Page) -> List<Text> { words_on(page).map(words => words.text) }

pub fn prose_on(page: Page) -> Text { texts_on(page).join(" ") }

// Whether this is a solid box or disc with the dot inside it.
pub fn Mark.covers(self, dot: Dot) -> Bool {
  @fill != "none" and match @shape {
    :box(area) => area.has(dot)
    :disc(center, radius) => distance(center, dot) < radius
    else => false
  }
}

// Each part is from 0 to 1.
pub data Color { red: F64, green: F64, blue: F64 }

pub fn Color.new(code: Str) -> Color {
  rgb = code.trim_prefix("#").parse_digits(16) else panic("{code} isn't a color")
  Color {
    red: F64(rgb >> 16) / 255.0,
    green: F64((rgb >> 8) & 255) / 255.0,
    blue: F64(rgb & 255) / 255.0,
  }
}

// Returns how far apart two colors are when they're printed in gray. Black and white are 1 apart.
pub fn contrast(one: Color, other: Color) -> F64 { (one.lightness() - other.lightness()).abs() }

fn Color.lightness(self) -> F64 { 0.3 * @red + 0.59 * @green + 0.11 * @blue }

fn Color.under(self, coat: Color, opacity: F64) -> Color {
  Color {
    red: @red * (1.0 - opacity) + coat.red * opacity,
    green: @green * (1.0 - opacity) + coat.green * opacity,
    blue: @blue * (1.0 - opacity) + coat.blue * opacity,
  }
}

// Returns the color that the boxes, discs and curves among these marks leave at a dot.
pub fn color_at(marks: [Mark], dot: Dot) -> Color {
  var color = Color("#ffffff")
  for mark in marks {
    if not mark.window.has(dot) { continue }
    if mark.covers(dot) { color = Color(mark.fill) }
    if mark.shape is :curve(dots) and distance_to_trail(dot, dots) < mark.stroke_width / 2.0 {
      color = color.under(Color(mark.stroke), mark.stroke_opacity)
    }
  }

  color
}

type Attributes = Map<Text, Text>

// What an element passes on to those inside it.
data Pen { origin: Dot, scale: F64, window: Area, style: Attributes }

const styles: List<Text> = [
  "fill", "stroke", "stroke-width", "stroke-opacity", "stroke-dasharray", "font-size",
]

const measures = "x y width height cx cy r x1 y1 x2 y2 points transform"
const ignored = "class id d rx font-weight text-anchor stroke-linecap stroke-linejoin"

pub fn print(svg: Str) -> Page {
  tags = svg.split('<').list()
  root = attributes_of(tags[1])
  (width, height) = (millimeters(root["width"]), millimeters(root["height"]))
  ["0", "0", across, down] = root["viewBox"].split(' ').list() else panic("an unknown viewBox")
  expect width / number(across) == height / number(down)

  origin = Dot { x: 0.0, y: 0.0 }
  window = Area { corner: origin, width, height }
  var pens: List<Pen> = [Pen { origin, scale: width / number(across), window, style: root }]
  var marks = List<Mark>(), margin = browser_margin
  for tag in tags[2..] {
    if tag.starts_with("/") {
      _ = pens.pop()
      continue
    }

    (head, some(text)) = tag.cut('>') else panic("{tag} isn't closed")
    (name, attributes) = (head.cut(' ').0, attributes_of(head))
    var pen = pens[pens.size - 1].inside(attributes)
    if name == "style" { margin = margin_in(text) }
    if name == "svg" { pen.window = pen.area(attributes) }
    if pen.shape(name, attributes, text) is some(shape) { marks.push(pen.mark(shape)) }
    if not head.ends_with("/") { pens.push(pen) }
  }

  expect pens.is_empty()
  Page { width, height, margin, marks }
}

fn margin_in(style: Str) -> F64 {
  ["@page", "\{", "size:", "landscape;", "margin:", margin, "}"] = style.words().list() else {
    panic("an unknown style, {style}")
  }

  millimeters(margin)
}

fn attributes_of(tag: Str) -> Attributes {
  parts = tag.split('"').list()
  var attributes = Attributes()
  for i in 1..parts.size by 2 {
    name = parts[i - 1].trim_suffix("=").cut_last(' ').1 else panic("{tag} has a stray quote")
    attributes[name] = parts[i]
  }

  attributes
}

fn number(text: Str) -> F64 { text.to_float() else panic("{text} isn't a number") }

fn millimeters(size: Str) -> F64 {
  number(size.strip_suffix("mm") else panic("the page's size, {size}, isn't in millimeters"))
}

fn Pen.inside(self, attributes: Attributes) -> Pen {
  var pen = copy self
  for name, value in attributes {
    if styles.has(name) {
      pen.style[name] = value
    } else if not measures.words().has(name) and not ignored.words().has(name) {
      panic("an unknown attribute, {name}")
    }
  }

  for step in (attributes.get("transform") else "").split(')') {
    match step.split_in(ascii_set("( ")).filter(word => word != "") {
      ["translate", x, y] => pen.origin = pen.place(number(x), number(y))
      ["scale", factor] => pen.scale *= number(factor)
      [] => {}
      else => panic("an unknown transform, {step}")
    }
  }

  pen
}

fn Pen.place(self, x: F64, y: F64) -> Dot {
  Dot { x: @origin.x + x * @scale, y: @origin.y + y * @scale }
}

fn Pen.dot(self, attributes: Attributes, x: Str, y: Str) -> Dot {
  @place(number(attributes.get(x) else "0"), number(attributes.get(y) else "0"))
}

fn Pen.dots(self, points: Str) -> List<Dot> {
  points.split(' ').map(pair => {
    (x, some(y)) = pair.cut(',') else panic("{pair} isn't a point")
    @place(number(x), number(y))
  })
}

fn Pen.length(self, text: Str) -> F64 { number(text) * @scale }

fn Pen.area(self, attributes: Attributes) -> Area {
  Area {
    corner: @dot(attributes, "x", "y"),
    width: @length(attributes["width"]),
    height: @length(attributes["height"]),
  }
}

fn Pen.shape(self, name: Str, attributes: Attributes, text: Str) -> Shape? {
  match name {
    "rect" => :box(@area(attributes))
    "circle" => :disc(@dot(attributes, "cx", "cy"), @length(attributes["r"]))
    "line" => :line(@dot(attributes, "x1", "y1"), @dot(attributes, "x2", "y2"))
    "polyline" => :curve(@dots(attributes["points"]))
    "polygon" => :polygon(@dots(attributes["points"]))
    "text" => :words(text, @dot(attributes, "x", "y"), @length(@style["font-size"]))
    "g" | "title" | "style" => none
    "path" => none  // Only the bicycle's diagram and the arrows' white borders are paths.
    "svg" if not attributes.has("x") and not attributes.has("y") => none
    else => panic("an unknown element, {name}")
  }
}

fn Pen.mark(self, take shape: Shape) -> Mark {
  Mark {
    shape,
    fill: @style["fill"],
    stroke: @style.get("stroke") else "none",
    stroke_width: @length(@style.get("stroke-width") else "1"),
    stroke_opacity: number(@style.get("stroke-opacity") else "1"),
    is_dashed: (@style.get("stroke-dasharray") else "none") != "none",
    window: @window,
  }
}

test "a mark is moved, scaled and colored by all that it's inside" {
  page = print("""
    <svg width="200mm" height="100mm" viewBox="0 0 100 50" fill="black">
    <g transform="translate(10 20) scale(0.5)" fill="red"><circle cx="4" r="3"/></g>
    <circle cx="4" r="3"/>
    </svg>
    """)

  expect page.marks.map(mark => (mark.fill, mark.shape)) == [
    ("red", :disc(Dot { x: 24.0, y: 40.0 }, 3.0)),
    ("black", :disc(Dot { x: 8.0, y: 0.0 }, 6.0)),
  ]
}
