// Rules about several calls. Each function makes them as a caller would, and returns whether its
// rule held.

import ./outlines { Catalog, Limit, MirrorMargin, Outline, Smoothing, compare }

// A match without the label owes nothing to the mirror image, or to the margin.
pub fn unlabeled_match_is_direct(
  query: Outline,
  candidate: Outline,
  try_mirror: Bool,
  smoothing: Smoothing,
  margin: MirrorMargin,
) -> ProofOnly<Bool> {
  claim result

  either = compare(query, candidate, try_mirror, smoothing, margin)
  direct = compare(query, candidate, false, smoothing)
  proof_only(either.is_mirrored or identical(either, direct))
}

// Nobody is told to turn a part over for a gain that's within the margin.
pub fn labeled_match_wins_by_margin(
  query: Outline,
  candidate: Outline,
  smoothing: Smoothing,
  margin: MirrorMargin,
) -> Bool {
  claim result

  either = compare(query, candidate, true, smoothing, margin)
  direct = compare(query, candidate, false, smoothing)
  not either.is_mirrored or direct.distance - either.distance > margin
}

// An id is ranked with the match that `compare` gives for the outline that was last put under it.
pub fn ranking_agrees_with_compare(
  smoothing: Smoothing,
  earlier: [(Int, Outline)],
  id: Int,
  outline: Outline,
  query: Outline,
  limit: Size,
  try_mirror: Bool,
  margin: MirrorMargin,
) -> ProofOnly<Bool> {
  claim result

  var catalog = Catalog<Int>.new(smoothing)
  for (other, its_outline) in earlier { catalog.put(other, its_outline) }
  catalog.put(id, outline)
  ranking = catalog.rank(query, limit, try_mirror, margin)
  alone = compare(query, outline, try_mirror, smoothing, margin)
  proof_only(every ranked in ranking { ranked.id != id or identical(ranked.comparison, alone) })
}

// A buyer is never shown a part that `compare` would put outside the limits of the search.
pub fn ranked_part_is_within_limits(
  smoothing: Smoothing,
  earlier: [(Int, Outline)],
  id: Int,
  outline: Outline,
  query: Outline,
  limit: Size,
  try_mirror: Bool,
  margin: MirrorMargin,
  min_scale: Limit,
  max_scale: Limit,
  max_distance: Limit,
  max_gap: Limit,
) -> Bool {
  claim result

  var catalog = Catalog<Int>.new(smoothing)
  for (other, its_outline) in earlier { catalog.put(other, its_outline) }
  catalog.put(id, outline)
  ranking =
    catalog.rank(query, limit, try_mirror, margin, min_scale, max_scale, max_distance, max_gap)
  alone = compare(query, outline, try_mirror, smoothing, margin)
  is_within = min_scale <= alone.scale <= max_scale
    and alone.distance <= max_distance
    and alone.overlay().gap().distance <= max_gap
  is_within or ranking.all(ranked => ranked.id != id)
}

pub fn removed_id_is_not_ranked(
  take catalog: Catalog<Int>,
  id: Int,
  query: Outline,
  limit: Size,
) -> Bool {
  claim result

  var rest = catalog
  _ = rest.remove(id)
  rest.rank(query, limit).all(ranked => ranked.id != id)
}
