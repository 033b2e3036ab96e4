// A survey's folder, and every change that's made to it.
import error
import file_trees
import io
import ./manifest
import ./plans { Plan }
import ./samples { Sample }

// Starts a survey. If it already exists with this plan, it's kept, so a boot script can call this.
pub fn create(top: Path, plan: Plan) {
  io.make_folders(top)
  _lock = lock_folder(top)
  if manifest.exists_in(top) {
    sample = manifest.load(top)
    if sample.plan != plan {
      fail error.other("the folder {top.display()} has a survey with another plan")
    }

    // The run that saved it may have been killed before it was durable.
    return manifest.save(top, sample)
  }

  // Pictures that the manifest doesn't name get removed, so somebody else's folder won't do.
  if not io.list_names(top).all(name => file_trees.is_unfinished(name)) {
    fail error.other("the folder {top.display()} isn't empty")
  }

  manifest.save(top, Sample(plan))
}

// The kernel releases the lock however the process ends, so it's never left stale.
fn lock_folder(top: Path) -> io.Lock {
  io.lock("{top}/", 0s) catch io.Error { reason: :busy, .. } {
    fail error.other("another recorder is using {top.display()}")
  }
}
