// What the crew wrote down on their first visit.
import ./geometry { Length }

// Seen from the room, A is on the left and B is on the right. C is optional.
pub table Mark | letter: Str {
  a            | "A"
  b            | "B"
  c            | "C"
}

// Two tapes meet in two places. This says whether the right one is nearer the room, or farther in.
pub type Side = near | far

pub data Reading { mark: Mark, length: Length }
pub type Number = Int where it >= 0
pub data WallPoint { number: Number, readings: List<Reading>, side: Side? = none }
pub data MarkC { from_a: Length, from_b: Length, side: Side }

// A spare measurement straight from one wall point to another. Its ends are indexes into the
// points.
pub data Tie { from: Size, to: Size, length: Length }

// The two points that the counter's front edge is parallel to and measured from, as indexes into
// the points.
pub data Front { left: Size, right: Size } where left < right

// The room that's left between the counter and the walls.
pub type Clearance = Length where it >= 1

// The greatest overall size of any piece.
pub data Slab { width: Length, depth: Length }

pub data Settings {
  job: Text = "Countertop",
  tolerance: Length = 30,  // how far a point's readings may disagree
  clearance: Clearance = 30,
  filler: Length = 60,          // a wider gap than this needs filler
  slides_square: Bool = false,  // whether a slanted slide is ruled out
  front: Front? = none,
  setback: Length = 0,        // how far the front edge is behind the front points
  overhang: Length = 0,       // or how far it's in front of them
  joints: List<Length> = [],  // each from the left front point, with the leftmost first
  slab: Slab? = none,
} where setback == 0 or overhang == 0

pub data Survey {
  settings: Settings = Settings {},
  baseline: Length,  // from mark A to mark B
  mark_c: MarkC?,
  points: List<WallPoint>,  // in order along the walls, from the front left to the front right
  ties: List<Tie> = [],
}

pub fn Survey.front(self) -> Front {
  @settings.front else Front { left: 0, right: @points.size - 1 }
}

pub spec fn has_unique_numbers(points: [WallPoint]) -> Bool {
  every i in 0..points.size {
    every j in 0..i { points[i].number != points[j].number }
  }
}
