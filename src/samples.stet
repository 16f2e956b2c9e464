// Measures how far the counter is from each spot along the walls.
import ./alcove { Alcove }
import ./counter { Counter }
import ./geometry { Length, Segment, nearest_tenth }
import ./sight { Sight, Target }
import ./spots { Spot, is_inner, spots_along }

// A spot on a wall, the spot on the counter that's across from it, and the gap's width there.
pub data Sample { spot: Spot, nearest: Target, width: Int }

pub spec fn is_in_order(run: [Sample]) -> Bool {
  every i in 0..run.size, j in 0..run.size { i > j or run[i].spot.wall <= run[j].spot.wall }
}

spec fn hidden_are_over(filler: Int, samples: [Sample]) -> Bool {
  every sample in samples { not sample.nearest.is_hidden or sample.width > filler }
}

// Two points in one place have no wall between them.
spec fn is_walked(wall: Int, alcove: Alcove, samples: [Sample]) -> Bool {
  if is_inner(wall, alcove) and alcove.posts.get(wall)?.place != alcove.posts.get(wall + 1)?.place {
    any sample in samples { sample.spot.wall == wall }
  }
}

pub fn measure_walls(counter: Counter, filler: Length) -> List<Sample> {
  claim is_in_order(result) and hidden_are_over(filler, result)
  claim every wall in 0..counter.alcove.posts.size - 1 { is_walked(wall, counter.alcove, result) }

  (edges, walls) = (counter.edges(), counter.alcove.walls())
  var sight = Sight.new(edges, walls), samples = List<Sample>()
  for index, wall in walls {
    invariant is_in_order(samples) and every sample in samples { sample.spot.wall < index }
    invariant every done in 0..index { is_walked(done, counter.alcove, samples) }

    if wall.from != wall.to {
      samples.append(measure(spots_along(index, wall, counter), wall, filler, edit sight))
    }
  }

  samples
}

// This is the hot loop, and it takes about a sixth more instructions without its AVX2 copy.
simd fn measure(picked: [Spot], wall: Segment, filler: Length, edit sight: Sight) -> List<Sample> {
  claim result.size == picked.size and hidden_are_over(filler, result)
  claim every i, sample in result { sample.spot.wall == picked[i].wall }

  picked.map(spot => {
    nearest = sight.nearest(wall, spot.at)
    across = nearest_tenth((nearest.at - spot.at).length())

    // Sealant can't reach round a wall, however near the counter is.
    width = if nearest.is_hidden { max(across, filler + 1) } else { across }
    Sample { spot, nearest, width }
  })
}
