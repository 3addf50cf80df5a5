// Rules that take several calls to state. Each function makes those calls, and claims that its rule
// held.
//
// They aren't for users, and aren't built into the library. Nothing calls them, so they're `pub` to
// have the prover try them on every input.

import ./cam { Cam }
import ./src/dwells { Dwell }
import ./src/limits { Limits }
import ./src/points { Point }
import ./src/refusal { Refusal, TrimRefusal }

// Without dwells, the two ways to teach give the same answer, and leave the same cam.
pub fn teaches_alike(cam: Cam, points: [Point], limits: Limits) -> ProofOnly<Bool> {
  claim result

  var one = copy cam, other = copy cam
  var answers: (F64?, Refusal?) = (none, none), other_answers: (F64?, Refusal?) = (none, none)
  { answers.0 = one.teach(points, limits) } catch refusal { answers.1 = refusal }
  {
    other_answers.0 = other.teach_with_dwells(points, [], limits)
  } catch refusal {
    other_answers.1 = refusal
  }

  proof_only(identical(one, other) and identical(answers, other_answers))
}

// Trims don't pile up. Whatever two cams have been through, the same curve and trim make them the
// same cam, in whichever order they're given.
pub fn forgets_its_past(
  take one: Cam,
  take other: Cam,
  points: [Point],
  dwells: [Dwell],
  limits: Limits,
  trim: F64,
) -> ProofOnly<Bool> fails Refusal | TrimRefusal {
  claim if succeeds { result }

  _ = one.teach_with_dwells(points, dwells, limits)
  one.set_trim(trim)
  other.set_trim(trim)
  _ = other.teach_with_dwells(points, dwells, limits)
  proof_only(identical(one, other))
}
