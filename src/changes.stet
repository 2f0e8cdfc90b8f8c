// The changes that are made to every stripe of an array.
import ./league { League, Round }
import ./source { Source }
import ./stripe { Stripe }
import ./striping { Change }
import ./zigzag { Step }

pub data Write<S: Source + Copy> { contents: S }

pub Write<S: Source + Copy> is Change {
  spec fn is_made(self, stripe: Stripe, _before: [u8], after: [u8]) -> Bool {
    stripe.holds(after, @contents.whole()) and stripe.has_right_parity(after)
  }

  fn apply(self, stripe: Stripe, edit bytes: [u8]) { stripe.write(edit bytes, @contents) }
}

pub data Wipe { round: Round }

pub Wipe is Change {
  spec fn is_made(self, stripe: Stripe, before: [u8], after: [u8]) -> Bool {
    stripe.is_wiped(before, after, @round)
  }

  fn apply(self, stripe: Stripe, edit bytes: [u8]) { stripe.wipe(edit bytes, @round) }
}

pub data Rebuild { lost: [Round], plan: [Step] }

pub Rebuild is Change {
  spec fn suits(self, league: League) -> Bool { zigzag.is_rescue(league, @lost, @plan) }

  spec fn is_made(self, stripe: Stripe, before: [u8], after: [u8]) -> Bool {
    stripe.is_rebuilt(before, after, @lost)
  }

  fn apply(self, stripe: Stripe, edit bytes: [u8]) { stripe.rebuild(edit bytes, @lost, @plan) }
}

pub data Restore { step: Step }

pub Restore is Change {
  spec fn is_made(self, stripe: Stripe, before: [u8], after: [u8]) -> Bool {
    stripe.is_restored(before, after, @step)
  }

  fn apply(self, stripe: Stripe, edit bytes: [u8]) { stripe.restore(edit bytes, @step) }
}
