// Chooses the direction to slide the counter in. Any direction is safe, since the counter is
// trimmed to suit it, but one that follows leaning walls leaves less to fill.
import ./alcove { Alcove }
import ./clearance { Drift, metre }
import ./geometry { bounds_of }
import ./survey { Clearance }
import ./trim

const coarse_step = 20

pub fn best_drift(alcove: Alcove, clearance: Clearance) -> Drift {
  depth = F64(bounds_of(alcove.inner_posts().map(post => post.place)).depth())
  coarse = best_near(0, coarse_step, 30, alcove, clearance, depth)
  fine = best_near(coarse, 1, coarse_step, alcove, clearance, depth)

  // Square is the easiest direction to hold, so a slant has to gain at least a millimetre of width.
  gain = area_at(fine, alcove, clearance) - area_at(0, alcove, clearance)
  if gain > 10.0 * depth { fine } else { 0 }
}

// Tries `count` steps to each side of `middle`.
fn best_near(
  middle: Drift,
  step: Int,
  count: Int,
  alcove: Alcove,
  clearance: Clearance,
  depth: F64,
) -> Drift {
  var best = middle, best_score = -F64.infinity()
  for i in -count..=count {
    drift = Drift.of(middle + i * step) else continue

    // Charging a tenth of the wedge that a slant sweeps favours the squarest of equal directions.
    wedge = F64(drift.abs()) / F64(metre) * depth * depth / 2.0
    score = area_at(drift, alcove, clearance) - wedge / 10.0
    if score > best_score {
      best = drift
      best_score = score
    }
  }

  best
}

fn area_at(drift: Drift, alcove: Alcove, clearance: Clearance) -> F64 {
  geometry.area(trim.largest_outline(alcove, drift, clearance) else return 0.0)
}
