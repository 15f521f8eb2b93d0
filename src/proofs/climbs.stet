part of climbs

pub proof fn all_of_a_climb_counts(hillside: Hillside, first: Int, last: Int, walked: Stretch) {
  require hillside.is_in_order(), 0 <= first <= last < hillside.pitches.size

  spec foot = hillside.pitches[first]
  spec top = hillside.pitches[last]

  require walked.from <= foot.leg.stretch.from and top.leg.stretch.to <= walked.to

  claim hillside.height_within(first, last, walked) == height_from(foot, top)

  // Both end pitches are walked in full.
  prove foot.gain_within(walked) == foot.leg.rise.units.abs()
    and top.gain_within(walked) == top.leg.rise.units.abs()
}

// One of `climbs` shares a pitch with the climb from `first` to `last`, and is at least as tall.
spec fn is_matched(first: Int, last: Int, climbs: [(Int, Int)], pitches: [Pitch]) -> Bool {
  any (from, to) in climbs {
    0 <= from <= last < pitches.size
      and 0 <= first <= to < pitches.size
      and height_from(pitches[from], pitches[to]) >= height_from(pitches[first], pitches[last])
  }
}

spec fn Approach.leads_to(self, at: Int, pitches: [Pitch]) -> Bool {
  0 <= @from <= @lowest <= at < pitches.size and every i in @from..=at {
    pitches[@lowest].base <= pitches[i].base and pitches[i].exact_top() <= pitches[at].exact_top()
  }
}

spec fn Approach.is_to(self, at: Int, pitches: [Pitch]) -> Bool {
  @leads_to(at, pitches)
    and (@from == 0 or pitches[@from - 1].exact_top() >= pitches[at].exact_top())
}
