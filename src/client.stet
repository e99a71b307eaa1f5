// The rules that one client follows. It stays in one region, and does one operation at a time.
import ./layout { Layout }
import ./messages { ClientId, Envelope, Hold, Operation, Outcome, Reply, Request, versions_in }
import ./versions { Region, Snapshot, Version }

pub type Client {
  pub readonly id: ClientId,
  pub readonly layout: Layout,
  pub readonly region: Region,
  pub readonly seen: Snapshot = Snapshot {},
  pub readonly serial: Size = 0,
  pub readonly pending: Operation? = none,
  pub readonly hold: Hold = :never_held,  // of the pending operation, or else the last
  // all that it has read or written
  pub readonly observed: ProofOnly<List<Version>> = proof_only([]),
}
  claim every method {
    every version in old @observed { @observed.has(version) }
  }

pub fn Client.new(id: ClientId, layout: Layout, region: Region) -> Client {
  Client { id, layout, region }
}

pub fn Client.start(edit self, operation: Operation, hold: Hold = :never_held) {
  require @pending is none

  @serial += 1
  @pending = operation
  @hold = hold
}

pub fn Client.release(edit self) {
  require @hold is :holding

  @hold = :released
}

// The request for the pending operation, if any. It's safe to send any number of times.
pub fn Client.request(self) -> Envelope? {
  claim (result is none) == (@pending is none)
  claim if result is some(envelope) { envelope is :request(_, request) and request.seen == @seen }

  operation = try @pending

  // A read is run by the shard of its first key, so it relies on no shard that it doesn't need.
  key = match operation {
    :write(key, _) => key
    :read(keys) => keys[0]
  }

  request = Request { client: @id, serial: @serial, seen: @seen, operation, hold: @hold }
  :request(@layout.home_of(key, @region), request)
}

// Returns the outcome of the pending operation, or none if this is a late or repeated reply.
pub fn Client.on_reply(edit self, reply: Reply) -> Outcome? {
  claim @observed == old @observed + if result is some(outcome) { versions_in(outcome) } else { [] }

  if @pending is none or reply.serial != @serial { return none }
  @pending = none
  @observed = proof_only(@observed + versions_in(reply.outcome))
  @seen = @seen.union(match reply.outcome {
    :written(version) => Snapshot { local: version.time, line: version.needs_line }
    :read(reading) => reading.snapshot
  })

  reply.outcome
}
