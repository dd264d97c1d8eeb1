// Decides when a service's inputs have been quiet for long enough.
import ./inputs { Inputs }

pub type Quiet {
  pub readonly spell: Duration,
  pub readonly seen: Inputs? = none,
  // When the rendering that was last seen may be used, or none if there's nothing to do.
  pub readonly due: MonotonicTime? = none,
}

pub fn Quiet.new(spell: Duration) -> Quiet { Quiet { spell } }

// `inputs` is none if the service can't be rendered.
pub fn Quiet.observe(edit self, inputs: Inputs?, now: MonotonicTime) {
  // Each change starts the spell again, and nothing else does.
  claim if inputs == old @seen { @due == old @due }
  claim if inputs != old @seen {
    @due == if inputs is none { none } else { now + @spell }
  }

  claim @seen == inputs and @spell == old @spell

  if inputs == @seen { return }
  @due = if inputs is none { none } else { now + @spell }
  @seen = inputs
}

// Time passing isn't enough, since a source that's seldom polled may have changed unseen, or been
// caught half written. Every input has to have been read again after the spell.
pub fn Quiet.is_over(self, oldest_reading: MonotonicTime) -> Bool {
  claim result == (@due is some(due) and due <= oldest_reading)

  @due is some(due) and oldest_reading >= due
}

// Notes that the rendering has been dealt with, or when to try it again.
pub fn Quiet.settle(edit self, retry: MonotonicTime?) { @due = retry }
