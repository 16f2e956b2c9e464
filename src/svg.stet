// What the drawings share. A page is measured in millimetres, and its y runs downward.
import markup
import vectors { vec2 }
import ./geometry { Bounds, Point, Vector }

const style: Html = embed "style.html"

pub fn page(size: Vector, title: Str, body: [Html]) -> Text {
  (width, height) = (number(size.x), number(size.y))
  whole: Html = """
    <svg xmlns="http://www.w3.org/2000/svg" width="{width}mm" height="{height}mm" viewBox="0 0 {width} {height}">
    <title>{title}</title>
    {style}<rect width="{width}" height="{height}" fill="white"/>
    {body}</svg>

    """
  whole.xml()
}

pub fn number(value: F64) -> Text { value.to_fixed(2).without_trailing_zeros() }

// Where the plan lies on a page. The back wall is at the top.
pub data View { origin: Vector, scale: F64 }

// Shows the bounds as large as will fit in a box, and in its middle.
pub fn View.fitting(bounds: Bounds, corner: Vector, size: Vector) -> View {
  scale = min(size.x / F64(max(bounds.width(), 1)), size.y / F64(max(bounds.depth(), 1)))
  middle = vec2(F64(bounds.left + bounds.right), -F64(bounds.front + bounds.back)).scale(0.5)
  View { origin: corner + size.scale(0.5) - middle.scale(scale), scale }
}

pub fn View.at(self, point: Point) -> Vector {
  @origin + vec2(F64(point.x), -F64(point.y)).scale(@scale)
}

pub fn View.all(self, points: [Point]) -> List<Vector> { points.map(point => @at(point)) }

pub fn pairs(spots: [Vector]) -> Text {
  spots.map(spot => "{number(spot.x)},{number(spot.y)}").join(" ")
}

pub fn line(class: Str, spots: [Vector]) -> Html {
  "<polyline class='{class}' points='{pairs(spots)}'/>\n"
}

pub fn shape(class: Str, spots: [Vector]) -> Html {
  "<polygon class='{class}' points='{pairs(spots)}'/>\n"
}

pub fn circle(class: Str, at: Vector, radius: F64) -> Html {
  "<circle class='{class}' cx='{number(at.x)}' cy='{number(at.y)}' r='{number(radius)}'/>\n"
}

pub fn cross(class: Str, at: Vector, reach: F64) -> Html {
  Html.join([vec2(reach, 0.0), vec2(0.0, reach)].map(arm => line(class, [at - arm, at + arm])))
}

pub fn text(class: Str, at: Vector, words: Str) -> Html {
  "<text class='{class}' x='{number(at.x)}' y='{number(at.y)}'>{words}</text>\n"
}

// Turns the words to run along `way`, but never upside down.
pub fn text_along(class: Str, at: Vector, way: Vector, words: Str) -> Html {
  degrees = (way.y.atan2(way.x).to_degrees() + 110.0).floor_mod(180.0) - 110.0
  turn = "translate({number(at.x)} {number(at.y)}) rotate({number(degrees)})"
  "<text class='{class}' transform='{turn}'>{words}</text>\n"
}

pub const line_height = 5.0

pub fn paragraph(class: Str, at: Vector, lines: [Text]) -> Html {
  Html.join(
    List.filled_by(lines.size, i => text(class, at + vec2(0.0, line_height * F64(i)), lines[i]))
  )
}

// Keeps a page's labels off one another.
pub type Labels { taken: List<Box> = [] }

data Box { middle: Vector, size: Vector }

pub fn Labels.new() -> Labels { Labels {} }

// Takes this room on the page, if it's free.
pub fn Labels.reserve(edit self, middle: Vector, size: Vector) -> Bool {
  is_free = @taken.all(other => {
    apart = (other.middle - middle).abs().scale(2.0)
    apart.x >= other.size.x + size.x or apart.y >= other.size.y + size.y
  })

  if is_free { @taken.push(Box { middle, size }) }
  is_free
}

pub fn size_of(words: Str) -> Vector { vec2(2.1 * F64(words.size) + 1.0, 4.4) }

// Puts a label some way from `anchor` toward `heading`, with a line between them. Where points are
// too crowded for it, it's left out.
pub fn Labels.add(edit self, class: Str, anchor: Vector, heading: Vector, words: Str) -> Html {
  for reach in [5.0, 9.0, 13.0] {
    for turn in [0.0, 0.6, -0.6] {
      way = heading.rotate(vec2(F64.cos(turn), F64.sin(turn)))
      end = anchor + way.scale(reach)
      middle = end + way.times(size_of(words)).scale(0.5)
      if @reserve(middle, size_of(words)) {
        leader = line("leader", [anchor, end])
        return Html.join([leader, text("label {class}", middle, words)])
      }
    }
  }

  ""
}

// On a page, the direction out of a shape at one of its corners, which run clockwise.
pub fn outward(corners: [Vector], index: Size) -> Vector {
  before = (corners[index] - corners[max(index - 1, 0)]).normalize_or_zero()
  after = (corners[min(index + 1, corners.size - 1)] - corners[index]).normalize_or_zero()
  (before + after).perpendicular().scale(-1.0).normalize() else vec2(0.0, -1.0)
}
