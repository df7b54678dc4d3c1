// How far past the lower bound each pass looks, which affects speed and never soundness.
//
// If it's too little, pass after pass repeats the same work. If it's too much, one pass takes the
// whole budget, and the lower bound stands still until it ends. So the margin starts at 0, and is
// steered by the work that passes really take. The gap between the bounds is no guide, since one
// dear edit can make it a million times the other prices.

pub type Pace {
  pub readonly margin: Int = 0,
  grain: Int = 0,  // The finest difference between two bounds so far, or 0 until there's been one.
  last_steps: Int = 0,
}

pub fn Pace.new() -> Pace { Pace {} }

// Learns the scale of the prices from two bounds that the search has met.
pub fn Pace.observe(edit self, bound: Int, other: Int) {
  difference = (bound - other).abs()
  if difference > 0 and (@grain == 0 or difference < @grain) { @grain = difference }
}

// Aims for each pass to take two to four times the steps of the last, so that the repeats are a
// small part of the work.
pub fn Pace.end_pass(edit self, steps: Int) {
  if steps < 2 * @last_steps {
    @margin = 2 * @margin + @grain
  } else if steps > 4 * @last_steps {
    @margin /= 2
  }

  @last_steps = steps
}
