// What's known about a distance.

// The distance is at least `lower` and at most `upper`.
pub data Bounds { lower: Int, upper: Int } where 0 <= lower <= upper

pub Bounds is Shown {
  fn text(self) -> Text {
    if @is_exact() { "exactly {@upper}" } else { "{@lower} to {@upper}" }
  }
}

// Whether the bounds leave just one possible distance.
pub fn Bounds.is_exact(self) -> Bool {
  claim result == every distance in @lower..=@upper { distance == @upper }

  @lower == @upper
}

// Whether these bounds allow no distance that the others rule out.
pub fn Bounds.is_within(self, other: Bounds) -> Bool {
  claim result == every distance in @lower..=@upper { other.lower <= distance <= other.upper }

  other.lower <= @lower and @upper <= other.upper
}
