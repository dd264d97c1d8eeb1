// Keeps long computations off the core that the services share.
import cores
import tasks

// Fails with NoAnswer if the task is canceled.
pub fn compute<R: Copy + Owned>(work: pure fn() -> R allowing tasks.Pauses) -> R {
  cores.compute(work) else fail NoAnswer {}
}
