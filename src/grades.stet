// Grades, and the thresholds that turn a measurement into one.
import ./units { Meters }

pub const easiest = 1
pub const hardest = 5

pub type Grade = Int where easiest <= it <= hardest

pub data Grades { effort: Grade, footing: Grade, exposure: Grade }

pub table grade_name(grade: Grade) -> Str {
  1 => "easy"
  2 => "moderate"
  3 => "demanding"
  4 => "hard"
  5 => "severe"
}

// The measurements at which grades 2, 3, 4 and 5 begin.
pub type Scale<D: Decimal> = List<D>
  where is_scale(it), "must be four numbers above 0, each larger than the last"

fn is_scale<D: Decimal>(thresholds: [D]) -> Bool {
  thresholds is [a, b, c, d] and 0 < a.units < b.units < c.units < d.units
}

// A measurement that's exactly on a threshold gets the harder grade.
pub fn grade_on<D: Decimal>(scale: Scale<D>, measured: D) -> Grade {
  claim every grade in 2..=5 {
    (result >= grade) == (measured.units >= scale[grade - 2].units)
  }

  easiest + scale.count(threshold => threshold.units <= measured.units)
}

test "a grade begins at its threshold" {
  scale: Scale<Meters> = [10, 20, 30, 40]
  expect grade_on(scale, 0) == 1
  expect grade_on(scale, 9.999) == 1
  expect grade_on(scale, 10) == 2
  expect grade_on(scale, 39.999) == 4
  expect grade_on(scale, 40) == 5
}
