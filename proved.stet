// Rules about several calls. Each function makes them as a caller would, and returns whether its
// rule held.

import ./outlines { Outline, Smoothing, compare }

// A match without the label owes nothing to the mirror image.
pub fn unlabeled_match_is_direct(
  query: Outline,
  candidate: Outline,
  smoothing: Smoothing,
) -> ProofOnly<Bool> {
  claim result

  either = compare(query, candidate, true, smoothing)
  direct = compare(query, candidate, false, smoothing)
  proof_only(either.is_mirrored or identical(either, direct))
}
