// Keeps other runs out of a survey's folder, and notices if the folder is moved meanwhile.
import error
import io

// The kernel releases the lock however the process ends, so it's never left stale.
pub fn lock_folder(folder: Path) -> io.Lock {
  claim if succeeds { io.lock(shared: false) returned _ }

  io.lock("{folder}/", 0s) catch io.Error { reason: :busy, .. } {
    fail error.other("another recorder is using {folder.display()}")
  }
}

// A folder that stays locked until this is dropped.
pub type LockedFolder {
  pub readonly path: Path,
  lock: io.Lock,
  identity: io.Stat,  // of the folder that the lock is on
}

pub fn LockedFolder.new(path: Path) -> LockedFolder {
  lock = lock_folder(path)
  identity = io.stat(path) else fail moved(path)
  LockedFolder { path, lock, identity }
}

// A folder that's renamed takes its lock along, and its name may go to another survey. Files are
// reached by that name, so this comes just before each change, with no wait in between.
pub fn LockedFolder.check_in_place(self) {
  if not (io.stat(@path) is some(found) and found.is_same_file(@identity)) { fail moved(@path) }
}

fn moved(folder: Path) -> error.Error {
  error.other("the folder {folder.display()} was moved during the recording")
}
