// An empty file that takes the place of a missing one, until it's dropped.
import io

pub unique type StandIn { path: Path } cleanup remove_if_empty(path)

// Fails if the name is taken.
pub fn StandIn.new(path: Path) -> StandIn {
  io.save_new_private(path, [])
  StandIn { path }
}

// Someone may have put the real file back meanwhile.
fn remove_if_empty(path: Path) {
  {
    if io.stat(path)?.size == 0 { io.remove(path, durable: false) }
  } catch e {
    Log.line("handover: an empty file was left behind: {e}")
  }
}
