// Moves along a route, and keeps track of the patches that are underfoot.
import ./seasons { Patch }
import ./stretch { Stretch }
import ./units { Meters }

pub type Sweep {
  pub readonly patches: List<Patch>,
  pub readonly underfoot: List<Patch>,
  ahead: List<Patch>,  // Those that haven't begun, nearest last.
  position: Meters,
}
  claim every i in 0..@ahead.size, j in 0..i { @ahead[i].stretch.from <= @ahead[j].stretch.from }
  claim every patch in @ahead { @patches.has(patch) }
  claim every patch in @underfoot { @patches.has(patch) and patch.stretch.from <= @position }
  claim every patch in @patches {
    patch.stretch.to <= @position or @underfoot.has(patch) or @ahead.has(patch)
  }

pub fn Sweep.new(patches: [Patch]) -> Sweep {
  claim result.patches == patches

  ahead = patches.sorted_by(patch => patch.stretch.from.units).reversed()
  Sweep { patches, underfoot: [], ahead, position: 0 }
}

// Moves on to the start of a stretch, and cuts it short where the next patch begins or ends.
pub fn Sweep.enter(edit self, stretch: Stretch) -> Stretch {
  require @position <= stretch.from
  claim @patches == old @patches
  claim result.from == stretch.from and result.to <= stretch.to
  claim every spot: Meters {
    if result.covers(spot) { are_those_at(spot, @underfoot, @patches) }
  }

  @position = stretch.from
  while @ahead.last() is some(next) and next.stretch.from <= @position {
    @underfoot.push(next)
    _ = @ahead.pop()
  }

  @underfoot.retain(patch => patch.stretch.to > stretch.from)

  var to = min(stretch.to, @ahead.last()?.stretch.from else stretch.to)
  for patch in @underfoot { to = min(to, patch.stretch.to) }
  Stretch { ..stretch, to }
}

// `some_patches` are just those of `patches` that cover the spot, in any order.
pub spec fn are_those_at(spot: Meters, some_patches: [Patch], patches: [Patch]) -> Bool {
  (every patch in some_patches { patches.has(patch) and patch.stretch.covers(spot) })
    and every patch in patches {
      if patch.stretch.covers(spot) { some_patches.has(patch) }
    }
}
