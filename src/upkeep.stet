// When `run` puts a service's modes right, apart from the end of a deploy.
//
// It's done at least once in each poll, even while a source or a rendering is slow. But the config
// may have brought new modes, which should be tried with their contents so that a rollback can take
// them back. So at startup, the first change has some time to be tried before that begins.
import tasks
import ./deploy { Deployer }

// It has the deployer, since a task that runs beside a read can only borrow one value to edit.
pub type Upkeep {
  pub deployer: Deployer,
  poll: Duration,
  // The modes are put right by then, whatever the inputs are doing.
  pub readonly due: MonotonicTime = MonotonicTime.distant_past(),
}

pub fn Upkeep.new(take deployer: Deployer, poll: Duration) -> Upkeep { Upkeep { deployer, poll } }

// A mode may take the quiet spell and two polls at startup. Half a poll of that is kept to spare.
pub fn Upkeep.allow_for_first_change(edit self, quiet_spell: Duration) {
  @due = Clock.monotonic() + quiet_spell + @poll + @poll / 2
}

// Keeps the modes right while `read` waits for a slow source or a slow rendering.
pub fn Upkeep.during<R>(edit self, read: fn() -> R fails NoAnswer) -> R {
  tasks.cancel_when_with(edit self, read, upkeep => {
    while tasks.sleep(max(upkeep.due - Clock.monotonic(), 0s)) is :woke { upkeep.mend() }
  })
}

// This follows each turn of a watch. A change that's waiting for its quiet spell goes first, but
// only until the modes are due.
pub fn Upkeep.after_turn(edit self, is_change_waiting: Bool) {
  if not is_change_waiting or @due <= Clock.monotonic() { @mend() }
}

fn Upkeep.mend(edit self) {
  _ = tasks.uncanceled(forever, () => @deployer.mend_modes())
  @due = Clock.monotonic() + @poll
}
