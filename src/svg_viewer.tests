// Works out what a viewer would show for an SVG, apart from its lettering. It knows only the parts
// of SVG that the program uses, and fails on any other tag or attribute, which might change the
// picture.
import codec

pub data Tag { name: Text, attributes: Map<Text, Text> }

pub fn Tag.read(text: Str) -> Tag {
  source = text.cut('>').0.replace("'", "\"")
  (name, rest) = source.cut(' ')
  parts = (rest else "").split('"').list()
  var attributes = Map<Text, Text>()
  for at in 1..parts.size by 2 {
    attributes[parts[at - 1].trim().trim_suffix("=")] = parts[at]
  }

  Tag { name, attributes }
}

// An image's opening tags, in order.
pub fn tags_of(image: Str) -> List<Tag> {
  image.split('<').filter(text => text != "" and not text.starts_with("/")).map(Tag.read)
}

fn Tag.expect_only(self, names: Str) { expect @attributes.keys().join(" ") == names }

pub fn Tag.value(self, name: Str) -> Str {
  @attributes.get(name) else panic("there's no such attribute")
}

pub fn Tag.number(self, name: Str) -> F64 {
  @value(name).to_float() else panic("it isn't a number")
}

// The numbers in a value such as a path's, without the letters between them.
pub fn Tag.numbers(self, name: Str) -> List<F64> { numbers(@value(name)) }

pub fn Tag.transform(self, kind: Str) -> List<F64> {
  numbers(@value("transform").strip_prefix("{kind}(")?.strip_suffix(")") else panic("it's unknown"))
}

fn numbers(text: Str) -> List<F64> { text.words().filter_map(word => word.to_float()) }

pub fn color_of(text: Str) -> List<u8> {
  codec.from_hex(text.trim_prefix("#")) else panic("it isn't a color")
}

type Gradient { x: F64, y: F64, radius: F64, stops: List<(F64, List<u8>)> = [] }

fn Gradient.color_at(self, x: F64, y: F64) -> List<u8> {
  offset = (x - @x).hypot(y - @y) / @radius
  next = @stops.find_where(stop => stop.0 > offset) else return @stops[@stops.size - 1].1
  if next == 0 { return @stops[0].1 }

  (start, inner) = @stops[next - 1]
  (end, outer) = @stops[next]
  share = (offset - start) / (end - start)
  List.filled_by(3, channel => {
    level = F64(inner[channel]) * (1 - share) + F64(outer[channel]) * share
    u8(level.round().to_int_clamped(0, 255))
  })
}

// A lune lies between two half-ellipses that share their ends, on the y axis. Each is given by
// where it crosses the x axis.
type Outline =
  | rectangle(width: F64, height: F64)
  | circle(radius: F64)
  | lune(half_height: F64, one_side: F64, other_side: F64)

fn Outline.has(self, x: F64, y: F64) -> Bool {
  match self {
    :rectangle(width, height) => 0 <= x <= width and 0 <= y <= height
    :circle(radius) => x.hypot(y) <= radius
    :lune(half_height, one_side, other_side) => {
      if y.abs() >= half_height { return false }
      squeeze = (1 - (y / half_height).powi(2)).sqrt()
      (x < one_side * squeeze) != (x < other_side * squeeze)
    }
  }
}

// An arc with a sweep of 1 is clockwise, so it's on the right going down and the left going up.
fn lune_of(path: Str) -> Outline {
  expect path.words().filter(word => word.to_float() is none).join("") == "MAAZ"
  values = numbers(path)
  [_, _, first, half, _, _, down, _, _, second, _, _, _, up, _, _] =
    values else panic("it's unknown")
  expect values == [0, -half, first, half, 0, 0, down, 0, half, second, half, 0, 0, up, 0, -half]
  :lune(half, if down == 1 { first } else { -first }, if up == 1 { -second } else { second })
}

type Shape { outline: Outline, origin: List<F64>, matrix: List<F64>, fill: Text }

pub type Viewer { shapes: List<Shape> = [], gradients: Map<Text, Gradient> = Map() }

pub fn Viewer.open(image: Str) -> Viewer {
  var viewer = Viewer {}, origin: List<F64> = [0, 0], gradient = ""
  for text in image.split('<') {
    if text.starts_with("/g>") { origin = [0, 0] }
    if text == "" or text.starts_with("/") { continue }
    tag = Tag.read(text)
    var matrix: List<F64> = [1, 0, 0, 1, 0, 0]
    outline: Outline = match tag.name[..] {
      // Corners are taken to be square.
      "rect" if tag.attributes.has("x") => {
        tag.expect_only("x y width height rx fill")
        matrix = [1, 0, 0, 1, tag.number("x"), tag.number("y")]
        :rectangle(tag.number("width"), tag.number("height"))
      }
      "rect" => {
        tag.expect_only("width height fill")
        :rectangle(tag.number("width"), tag.number("height"))
      }
      "circle" => {
        tag.expect_only("r fill")
        :circle(tag.number("r"))
      }
      "path" => {
        tag.expect_only("d transform fill")
        matrix = tag.transform("matrix")
        lune_of(tag.value("d"))
      }
      "svg" => {
        tag.expect_only("xmlns width height viewBox")
        expect tag.value("viewBox") == "0 0 {tag.value("width")} {tag.value("height")}"
        continue
      }
      "radialGradient" => {
        tag.expect_only("id gradientUnits cx cy r")
        expect tag.value("gradientUnits") == "userSpaceOnUse"
        gradient = "url(#{tag.value("id")})"
        viewer.gradients[gradient] = Gradient {
          x: tag.number("cx"),
          y: tag.number("cy"),
          radius: tag.number("r"),
        }

        continue
      }
      "stop" => {
        tag.expect_only("offset stop-color")
        edit current = viewer.gradients.get(gradient) else panic("a stop is outside a gradient")
        expect current.stops.all(stop => stop.0 < tag.number("offset"))
        current.stops.push((tag.number("offset"), color_of(tag.value("stop-color"))))
        continue
      }
      "g" if tag.attributes.keys().join(" ") is "id" | "font-family" => continue
      "g" if not tag.attributes.has("font-size") => {
        tag.expect_only("transform")
        origin = tag.transform("translate")
        continue
      }
      "g" | "defs" | "title" | "text" => continue
      else => panic("the tag is unknown")
    }

    viewer.shapes.push(Shape { outline, origin, matrix, fill: tag.value("fill") })
  }

  viewer
}

// The red, green and blue of the topmost shape at a point, which is measured from the top left.
pub fn Viewer.color_at(self, right: F64, down: F64) -> List<u8> {
  for shape in reverse @shapes {
    [a, b, c, d, e, f] = shape.matrix else panic("a matrix has six numbers")
    moved_x = right - shape.origin[0] - e
    moved_y = down - shape.origin[1] - f
    x = (d * moved_x - c * moved_y) / (a * d - b * c)
    y = (a * moved_y - b * moved_x) / (a * d - b * c)
    if shape.outline.has(x, y) {
      return @gradients.get(shape.fill)?.color_at(x, y) else color_of(shape.fill)
    }
  }

  panic("nothing is drawn there")
}
