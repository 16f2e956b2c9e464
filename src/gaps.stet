// Finds the stretches of wall that the counter stands too far from for sealant alone. The spots
// module picks where to look, samples measures there, and this groups the samples into gaps.
import ./alcove { Post }
import ./counter { Counter }
import ./geometry { Length, Point, nearest_point, nearest_tenth }
import ./orange
import ./samples { Sample, is_in_order, measure_walls }
import ./survey { Number }

pub data Gap {
  // It lies between these two points.
  first: Number,
  last: Number,
  length: Int,  // along the wall
  widest: Int,
  widest_at: Point,    // on the wall
  shape: List<Point>,  // along the wall, and back along the counter
}

// The gap's points are on either side of this wall, and it's at least this wide.
spec fn Gap.covers(self, posts: [Post], wall: Int, width: Int) -> Bool {
  @widest >= width
    and (any i in 0..posts.size { i <= wall and posts[i].number == @first })
    and (any i in 0..posts.size { i > wall and posts[i].number == @last })
}

// If this spot is beside the counter, and too far from it or hidden from it, it's in a gap.
spec fn is_listed(sample: Sample, gaps: [Gap], posts: [Post], filler: Int) -> Bool {
  if sample.spot.is_by_counter and (sample.width > filler or sample.nearest.is_hidden) {
    any gap in gaps { gap.covers(posts, sample.spot.wall, sample.width) }
  }
}

pub fn find_gaps(counter: Counter, filler: Length) -> List<Gap> {
  claim every sample in measure_walls(counter, filler) {
    is_listed(sample, result, counter.alcove.posts, filler)
  }

  claim every gap in result { gap.widest > filler }

  samples = measure_walls(counter, filler)
  var gaps = List<Gap>(), from = 0
  for at, sample in samples {
    invariant from == at or (samples.get(at) is some(next) and needs_filler(next, filler))
    invariant every i in 0..from { is_listed(samples[i], gaps, counter.alcove.posts, filler) }

    if needs_filler(sample, filler) {
      if runs_on(sample, samples.get(at + 1), filler) { continue }
      gaps.push(gap_along(samples, from, at + 1, counter))
    }

    from = at + 1
  }

  gaps
}

fn needs_filler(sample: Sample, filler: Length) -> Bool {
  sample.spot.is_by_counter and sample.width > filler
}

// Whether a gap carries on from this sample to the next.
fn runs_on(sample: Sample, next: Sample?, filler: Length) -> Bool {
  next is some(other) and needs_filler(other, filler) and other.spot.follows(sample.spot)
}

fn gap_along(samples: [Sample], from: Size, to: Size, counter: Counter) -> Gap {
  require from < to, to <= samples.size
  proved require is_in_order(samples[from..to])
  claim any sample in samples[from..to] { sample.width == result.widest }
  claim every sample in samples[from..to] {
    result.covers(counter.alcove.posts, sample.spot.wall, sample.width)
  }

  (run, posts) = (samples[from..to], counter.alcove.posts)
  (first, last) = (run[0], run[run.size - 1])
  widest = run.max_by(sample => (sample.width, (sample.nearest.at - sample.spot.at).length()))
    else panic("a run isn't empty")
  var length = 0.0
  for i in 1..run.size { length += (run[i].spot.at - run[i - 1].spot.at).length() }

  Gap {
    first: posts[first.spot.wall].number,
    last: posts[last.spot.wall + 1].number,
    length: nearest_tenth(length),
    widest: run.map(sample => sample.width).max() else panic("a run isn't empty"),
    widest_at: nearest_point(widest.spot.at),
    shape: orange.shape_for(samples, from, to, counter),
  }
}
