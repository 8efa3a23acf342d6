// Searches that would hold the page up.
import worker

// Does the work in a worker, which ends if the caller is stopped. If the browser can't load the
// worker's script, as when it's offline, the page does the work itself and waits for it.
pub fn run<R: Owned + Copy>(work: pure fn() -> R uses nothing) -> R {
  (await worker.run(work)) else work()
}
