// When two runs count as agreeing, and what happens if they don't.
import big { Integer }

const first_guard_bits = 32

// How many pairs of runs to try. Each has twice the guard bits of the one before.
pub type Attempts = Int where 1 <= it <= 32

// The last of 32 attempts has this many.
pub type GuardBits = Int where first_guard_bits <= it <= first_guard_bits << 31

pub data NotSettled { attempts: Attempts }

pub NotSettled is Shown {
  fn text(self) -> Text {
    "the result didn't settle in {@attempts.with_noun("attempt", "attempts")}, which is the limit"
  }
}

// Returns what two runs rounded to, if both could round and every digit is the same.
pub fn agreed(take coarse: Integer?, fine: Integer?) -> Integer? {
  claim result == if old coarse == fine { fine } else { none }

  if coarse == fine { coarse } else { none }
}

// Calls `attempt` with more and more guard bits, until its two runs agree.
pub fn settle<T: Owned, E>(attempts: Attempts, attempt: fn(GuardBits) -> T? fails E) -> T
    fails NotSettled | E {
  for done in 0..attempts {
    if take attempt(first_guard_bits << done) is some(settled) { return settled }
  }

  fail NotSettled { attempts }
}
