// Checks that a held read waits for its release, and keeps its snapshot unless its shard crashes.
// It goes by the requests that arrive and the crashes, and not by what a shard says that it has
// open.
import /src/layout { Place }
import /src/messages { ClientId, Hold, Reading }
import /src/versions { Snapshot }
import ./violation { Violation }

data HeldRead {
  is_released: Bool,
  running_at: Place? = none,       // none until it begins, and again after a crash
  snapshots: List<Snapshot> = [],  // one for each time that it began
}

// The clients whose latest operation is a held read.
pub type Holds { by_client: Map<ClientId, HeldRead> = Map() }

pub fn Holds.new() -> Holds { Holds {} }

pub fn Holds.on_start(edit self, client: ClientId, hold: Hold) {
  if hold is :never_held {
    _ = @by_client.swap_remove(client)
  } else {
    @by_client[client] = HeldRead { is_released: hold is :released }
  }
}

pub fn Holds.on_release(edit self, client: ClientId) { @by_client[client].is_released = true }

// A request for the client's held read has reached a shard, whose newest view is `snapshot`.
pub fn Holds.on_request(edit self, client: ClientId, place: Place, snapshot: Snapshot) {
  edit read = @by_client[client]
  if read.running_at is not none { return }
  read.running_at = place
  read.snapshots.push(snapshot)
}

pub fn Holds.on_crash(edit self, place: Place) {
  for _, edit read in @by_client {
    if read.running_at == place { read.running_at = none }
  }
}

// A reply that was sent before a crash may arrive after the read has begun again.
pub fn Holds.check_reading(self, client: ClientId, reading: Reading) {
  read = @by_client.get(client) else return
  if not read.is_released { fail Violation.answered_on_hold }
  if not read.snapshots.has(reading.snapshot) { fail Violation.changed_snapshot }
}

// Whether the client's latest operation is a held read that began more than once.
pub fn Holds.began_again(self, client: ClientId) -> Bool {
  @by_client.get(client) is some(read) and read.snapshots.size > 1
}
