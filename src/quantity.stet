// Turns the text of a numeric attribute into a value that its rule can judge.
import ./curve { Curve, Point }
import ./notation { Tolerance, Units }
import ./rule { Value }
import ./terms { Unreadable }

// What the mapping and the rule say about one numeric attribute of one catalog.
pub data Quantity {
  units: Units,
  is_rating: Bool,
  general_tolerance: Tolerance? = none,
  derating: List<Point> = [],  // The factors that a plain rating is multiplied by.
}

pub fn Quantity.read(self, text: Str) -> Value {
  if text.contains("@") {
    if not @is_rating {
      fail Unreadable { reason: "depends on temperature, but isn't a rating" }
    }

    // A curve has no limits, so the tolerance would be dropped and the part would look stronger.
    if @general_tolerance is not none {
      fail Unreadable { reason: "depends on temperature, so it can't take the general tolerance" }
    }

    return curve_through(notation.read_points(text, @units, :cell))
  }

  match notation.read_amount(text, @units, @general_tolerance) {
    :single(amount) if @derating.is_empty() => :single(amount)
    :single(rating) => {
      curve_through(@derating.map(factor => Point {
        ..factor,
        rating: rating.times(factor.rating),
      }))
    }
    :range(limits) if @derating.is_empty() => :range(limits)
    :range(_) => fail Unreadable { reason: "has a range where one rating belongs" }
  }
}

fn curve_through(points: [Point]) -> Value {
  :curve(Curve.through(points) else panic("read_points checked that the temperatures rise"))
}
