// Keeps part of the store's reserve for taking access away.
//
// On a full disk, the store saves some changes in a reserve, and none of them frees any. It lets
// deletions and sign-ins use at least as much of it as a change of access may. So those have to
// stop sooner, or a partner could block his own removal.
import error
import io
import settings
import system
import server/http { Request, Response, SignedIn }
import server/saved_state { Edit }
import ./state { database, State }

// ### The limits, in bytes

// These two are the store's, as measured. It refuses `allow_when_full` once half is gone.
const reserve_size = 1_320_000
const least_for_access = reserve_size / 2

// Deletions and sign-ups may use about an eighth of the reserve. That's some 1,200 deleted records
// or 300 sign-ups, and leaves 490,000 bytes for taking access away.
const least_for_deletion_or_sign_up = reserve_size - 170_000

// Logins may use about a quarter, since a coordinator may need one after deletions have stopped.
// That's some 550 logins, and leaves 340,000 bytes, or about 1,000 changes in a small survey.
const least_for_login = reserve_size - 320_000

expect least_for_deletion_or_sign_up - least_for_access == 490_000
expect least_for_login - least_for_access == 340_000

// ### Checking them

// Makes a change that only deletes rows, as `database.write` does. The check comes after `delete`,
// whose 403 or 404 wins over its 507, and before `State.rules`. If it fails, nothing is deleted.
pub fn write_deletion(request: Request, caller: SignedIn<Text>, delete: Edit<State>) -> Response {
  room = measure()
  database.write(request, caller, (state, tx) => {
    delete(edit state, edit tx)
    room.must_have(least_for_deletion_or_sign_up)
    http.empty(204)
  })
}

pub fn must_allow_sign_up() { measure().must_have(least_for_deletion_or_sign_up) }
pub fn must_allow_login() { measure().must_have(least_for_login) }

// The bytes that the store has left to write in. It's none if the disk was too small for a reserve.
type Room { bytes: Int? }

// A change can't reach the disk, so call this before it begins. The store has no call for it, and
// full_disk.tests would fail if its file or its sizes changed.
fn measure() -> Room {
  folder = settings.path("DATA") catch _ { panic("the store was opened with this setting") }
  file = io.open("{folder else "data"}/state.room") catch io.Error { reason: :missing, .. } {
    return Room { bytes: none }
  }

  reserved = file.size()
  if reserved == 0 { return Room { bytes: none } }

  // The store takes a moment to refill its reserve from space that has been freed.
  match Disk.free_space(file.handle) {
    :ok(free) => Room { bytes: reserved + free }
    :failed(:unsupported) => Room { bytes: reserved }
    :failed(reason) => fail file.error(reason)
  }
}

fn Room.must_have(self, least: Int) {
  if @bytes is some(left) and left < least {
    fail error.new(507, "the rest of the reserve is for taking access away", code: "full")
  }
}
