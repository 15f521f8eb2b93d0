// Places a season's conditions, such as snow or mud, on the route.
import ./marks { Mark, PlaceError, locate, position_of }
import ./rubric { Effect }
import ./stretch { Stretch }
import ./track { Place }
import ./units { Distance, Meters, meters_text }

// A condition as an editor gives it. With no `to`, it reaches the end of the route.
pub data Condition { kind: Text, from: Mark = :distance(0), to: Mark? = none }

pub type Seasons = Map<Text, List<Condition>>

// A condition with its place on the route, and the rubric's entry for it.
pub data Patch { kind: Text, stretch: Stretch, effect: Effect }

pub type SeasonError =
  | unknown_season(Text)
  | unknown_condition(Text)
  | misplaced(kind: Text, route: Distance)

SeasonError is Shown {
  fn text(self) -> Text {
    match self {
      :unknown_season(season) => "the trail has no season \"{season}\""
      :unknown_condition(kind) => "the rubric has no condition \"{kind}\""
      :misplaced(kind, route) =>
        "\"{kind}\" has to end after it begins, and within the route's {meters_text(route)}"
    }
  }
}

pub fn patches_in(
  season: Str,
  seasons: Seasons,
  route: Distance,
  places: [Place],
  known: Map<Text, Effect>,
) -> List<Patch> fails SeasonError | PlaceError {
  claim succeeds
    == (seasons.get(season) is some(conditions) and every condition in conditions {
      known.has(condition.kind)
        and position_of(condition.from, places) is some(from)
        and condition.end(route, places) is some(to)
        and from < to <= route
    })

  claim if succeeds {
    seasons.get(season) is some(conditions) and are_placed(result, conditions, route, places, known)
  }

  conditions = seasons.get(season) else fail :unknown_season(season)
  conditions.map(condition => {
    effect = known.get(condition.kind) else fail SeasonError.unknown_condition(condition.kind)
    from = locate(condition.from, places)
    to = if condition.to is some(mark) { locate(mark, places) } else { route }
    if not (from < to <= route) { fail SeasonError.misplaced(condition.kind, route) }
    Patch { kind: condition.kind, stretch: Stretch { from, to }, effect }
  })
}

pub spec fn Condition.end(self, route: Meters, places: [Place]) -> Meters? {
  if @to is some(mark) { position_of(mark, places) } else { route }
}

pub spec fn Condition.covers(self, spot: Meters, route: Meters, places: [Place]) -> Bool {
  position_of(@from, places) is some(from) and @end(route, places) is some(to) and from <= spot < to
}

pub spec fn patches_at(patches: [Patch], spot: Meters) -> [Patch] {
  patches.filter(patch => patch.stretch.covers(spot))
}

// Each condition has a patch, over its own ground and with the rubric's effect for it.
pub spec fn are_placed(
  patches: [Patch],
  conditions: [Condition],
  route: Meters,
  places: [Place],
  known: Map<Text, Effect>,
) -> Bool {
  patches.size == conditions.size and every i in 0..patches.size {
    patches[i].kind == conditions[i].kind
      and position_of(conditions[i].from, places) == patches[i].stretch.from
      and conditions[i].end(route, places) == patches[i].stretch.to
      and known.get(conditions[i].kind) == patches[i].effect
  }
}
