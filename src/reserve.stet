// Keeps part of the store's reserve for taking access away.
//
// On a full disk, the store saves some changes in a reserve of about 1,320,000 bytes, and none of
// them frees any. It refuses `allow_when_full` once half is gone, and lets deletions and sign-ins
// use at least as much. So those have to stop sooner, or a partner could block his own removal.
import error
import io
import settings
import system

// The bytes that the store has left to write in. It's none if the disk was too small for a reserve.
pub type Room { bytes: Int? }

// A change can't reach the disk, so call this before it begins. The store has no call for it, and
// full_disk.tests would fail if its file or its sizes changed.
pub fn measure() -> Room {
  folder = settings.path("DATA") catch _ { panic("the store was opened with this setting") }
  file = io.open("{folder else "data"}/state.room") catch io.Error { reason: :missing, .. } {
    return Room { bytes: none }
  }

  reserved = file.size()
  if reserved == 0 { return Room { bytes: none } }

  // The store takes a moment to refill its reserve from space that has been freed.
  match Disk.free_space(file.handle) {
    :ok(free) => Room { bytes: reserved + free }
    :failed(:unsupported) => Room { bytes: reserved }
    :failed(reason) => fail file.error(reason)
  }
}

// For a deletion or a sign-up.
pub fn Room.must_be_ample(self) { @must_have(1_150_000) }

// Logins go on for longer, since a coordinator may need one first.
pub fn Room.must_allow_login(self) { @must_have(1_000_000) }

fn Room.must_have(self, least: Int) {
  if @bytes is some(left) and left < least {
    fail error.new(507, "the rest of the reserve is for taking access away", code: "full")
  }
}
