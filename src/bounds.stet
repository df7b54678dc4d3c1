// What's known about a distance.

// The distance is at least `lower` and at most `upper`.
pub data Bounds { lower: Int, upper: Int } where 0 <= lower <= upper

// The greatest distance that's close enough. It isn't a `Cost`, since a distance adds many up.
pub type Limit = Int where it >= 0

// A distance is within a limit if it's at most that. It's open until the bounds say which it is.
pub type Verdict = within | beyond | open

pub Bounds is Shown {
  fn text(self) -> Text {
    if @is_exact() { "exactly {@upper}" } else { "{@lower} to {@upper}" }
  }
}

// Whether the bounds leave just one possible distance.
pub fn Bounds.is_exact(self) -> Bool {
  claim result == every distance in @lower..=@upper { distance == @upper }

  @lower == @upper
}

// Whether these bounds allow no distance that the others rule out.
pub fn Bounds.is_within(self, other: Bounds) -> Bool {
  claim result == every distance in @lower..=@upper { other.lower <= distance <= other.upper }

  other.lower <= @lower and @upper <= other.upper
}

pub fn Bounds.verdict(self, limit: Limit) -> Verdict {
  claim (result == :within) == every distance in @lower..=@upper { distance <= limit }
  claim (result == :beyond) == every distance in @lower..=@upper { distance > limit }

  if @upper <= limit { :within } else if @lower > limit { :beyond } else { :open }
}
