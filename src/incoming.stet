// The work that has come back, for a check-in or an adoption to copy into the next office copy or
// into a review.
import ./claims { Number }
import ./contents { Digest }
import ./trees { Source }

pub data Incoming {
  number: Number,  // the claim whose work it is
  source: Source,  // the returned copy, or the review that's being adopted
  versions: read Map<Text, Digest>,
  adopted_review: Text? = none,  // that review's name
}

pub fn Incoming.is_adoption(self) -> Bool { @adopted_review is not none }
