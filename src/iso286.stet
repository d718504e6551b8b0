// The tolerance classes of ISO 286, such as H7 and h11. It has those that follow from the table of
// grades alone.
import ./interval { Interval }
import ./number { Number }

// Where the tolerance lies, beside the nominal size.
table Position   | letters: Str {
  above          | "H"
  below          | "h"
  hole_centered  | "JS"
  shaft_centered | "js"
}

type Grade = Int where 4 <= it <= 13

pub type Class { position: Position, grade: Grade }

// Each column of `grade_widths` is for sizes up to and including one of these, in millimeters.
const size_steps: [Int; 13] = [3, 6, 10, 18, 30, 50, 80, 120, 180, 250, 315, 400, 500]

// The widths of IT4 to IT13, in micrometers.
const grade_widths: [[Int; 13]; 10] = [
  [3, 4, 4, 5, 6, 7, 8, 10, 12, 14, 16, 18, 20],
  [4, 5, 6, 8, 9, 11, 13, 15, 18, 20, 23, 25, 27],
  [6, 8, 9, 11, 13, 16, 19, 22, 25, 29, 32, 36, 40],
  [10, 12, 15, 18, 21, 25, 30, 35, 40, 46, 52, 57, 63],
  [14, 18, 22, 27, 33, 39, 46, 54, 63, 72, 81, 89, 97],
  [25, 30, 36, 43, 52, 62, 74, 87, 100, 115, 130, 140, 155],
  [40, 48, 58, 70, 84, 100, 120, 140, 160, 185, 210, 230, 250],
  [60, 75, 90, 110, 130, 160, 190, 220, 250, 290, 320, 360, 400],
  [100, 120, 150, 180, 210, 250, 300, 350, 400, 460, 520, 570, 630],
  [140, 180, 220, 270, 330, 390, 460, 540, 630, 720, 810, 890, 970],
]

pub fn Class.parse(text: Str) -> Class? {
  position = try Position.all.first_where(position => text.starts_with(position.letters))
  grade = try text.trim_prefix(position.letters).parse_digits(10)
  Class { position, grade: try Grade.of(grade) }
}

// Returns the limits of a size, both in millimeters, or none for a size that the table lacks.
pub fn Class.limits(self, size: Number) -> Interval? {
  if size.sign() <= 0 { return none }
  step = try size_steps.find_where(largest => size.is_at_most(Number(largest)))
  width = Number(grade_widths[@grade - 4][step], 1000)
  match @position {
    :above => Interval.between(size, size.plus(width))
    :below => Interval.between(size.minus(width), size)
    :hole_centered | :shaft_centered => {
      half = width.divided_by(Number(2))
      Interval.between(size.minus(half), size.plus(half))
    }
  }
}
