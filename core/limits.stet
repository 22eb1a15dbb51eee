// What a match has to meet to be ranked.

import ./matching { Match }

// A limit on a search, or an overlay's tolerance.
pub type Limit = F64 where 0.0 <= it < F64.infinity()

pub data Limits { min_scale: Limit?, max_scale: Limit?, max_distance: Limit?, max_gap: Limit? }

pub spec fn Limits.are_absent(self) -> Bool {
  @min_scale is none and @max_scale is none and @max_distance is none and @max_gap is none
}

// Each limit goes by the figure that the match reports, and an equal figure passes.
pub spec fn Limits.hold_for(self, found: Match) -> Bool {
  (if @min_scale is some(least) { found.scale >= least })
    and (if @max_scale is some(greatest) { found.scale <= greatest })
    and (if @max_distance is some(greatest) { found.distance <= greatest })
    and (if @max_gap is some(greatest) { found.overlay().gap().distance <= greatest })
}

pub fn Limits.admit(self, found: Match) -> Bool {
  claim result == @hold_for(found)

  if not @admit_scale(found.scale) or @shut_out(found.distance) { return false }
  @max_gap is none or @admit_gap(found.overlay().gap().distance)
}

pub fn Limits.admit_scale(self, scale: F64) -> Bool {
  if @min_scale is some(least) and not (scale >= least) { return false }
  greatest = @max_scale else return true
  scale <= greatest
}

// Whether a match at this distance, or any greater one, is too far.
pub fn Limits.shut_out(self, distance: F64) -> Bool {
  @max_distance is some(greatest) and distance > greatest
}

pub fn Limits.admit_gap(self, gap: F64) -> Bool {
  greatest = @max_gap else return true
  gap <= greatest
}
