// Where a section or a condition begins or ends, as an editor gives it.
import json { Json }
import ./track { Place }
import ./units { Distance, Meters, meters_text }

// A distance from the route's start, or the name of one of the track's places.
pub type Mark = distance(Distance) | place(Text)

pub Mark is Json { tag = :untagged }

pub type PlaceError =
  | unknown_place(Text)
  | off_the_track(Text)
  | several_passes(name: Text, passes: List<Distance>)

PlaceError is Shown {
  fn text(self) -> Text {
    match self {
      :unknown_place(name) => "the place \"{name}\" is unknown"
      :off_the_track(name) => "the place \"{name}\" is off the track, by more than 25 m"
      :several_passes(name, passes) => {
        distances = passes.map(pass => meters_text(pass)).join(", ")
        "the track passes \"{name}\" more than once, so write the distance that you mean: {distances}"
      }
    }
  }
}

// Guessing at a pass could put a ledge on the wrong ground, so a name needs exactly one.
pub fn locate(mark: Mark, places: [Place]) -> Distance fails PlaceError {
  claim succeeds == (position_of(mark, places) is not none)
  claim if succeeds { position_of(mark, places) == result }

  match mark {
    :distance(distance) => distance
    :place(name) => {
      passes = places.filter(place => place.name == name).flat_map(place => place.passes)
      if passes.size == 1 { return passes[0] }
      if passes.size > 1 { fail :several_passes(name, passes.sorted()) }
      if places.any(place => place.name == name) { fail :off_the_track(name) }
      fail :unknown_place(name)
    }
  }
}

// How many times the track passes any waypoint that has this name.
pub spec fn pass_count(name: Str, places: [Place]) -> Int {
  places.sum(place => if place.name == name { place.passes.size } else { 0 })
}

pub spec fn position_of(mark: Mark, places: [Place]) -> Meters? {
  match mark {
    :distance(distance) => distance
    :place(name) => {
      if pass_count(name, places) != 1 { return none }
      passed = try places.first_where(place => place.name == name and place.passes.size > 0)
      passed.passes[0]
    }
  }
}
