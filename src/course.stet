// Puts a trail and a rubric together, and grades walks along it.
import ./points { Point }
import ./rubric { Rubric }
import ./sections { Section, place }
import ./slopes { legs_of, profile_of }
import ./stretch { Direction, Stretch }
import ./units { Distance }
import ./way { Way }

// What an editor supplies about one trail.
pub data Trail { name: Text, points: List<Point>, sections: List<Section> }

// A trail that has been checked, filtered and rated in both directions.
pub type Course {
  pub readonly length: Distance,
  pub readonly forward: Way,
  pub readonly backward: Way,
}

pub fn Course.new(trail: Trail, rubric: Rubric) -> Course {
  profile = profile_of(trail.points, rubric)
  sections = place(trail.sections, profile.length(), rubric.tags)
  legs = legs_of(profile, rubric)
  Course {
    length: profile.length(),
    forward: Way(:forward, sections, legs),
    backward: Way(:backward, sections, legs),
  }
}

pub fn Course.whole(self) -> Stretch { Stretch { from: 0, to: @length } }

pub fn Course.way(self, direction: Direction) -> read Way {
  match direction {
    :forward => @forward
    :backward => @backward
  }
}
