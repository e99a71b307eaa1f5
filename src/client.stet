// The rules that one client follows. It does one operation at a time, in one region at a time.
import ./footprint { Footprint }
import ./invariants/knowledge { client_keeps_truth }
import ./layout { Layout, Place }
import ./messages { ClientId, Envelope, Hold, Operation, Outcome, Reply, Request, versions_in }
import ./versions { Region, Snapshot, Version }

pub type Client {
  pub readonly id: ClientId,
  pub readonly layout: Layout,
  pub readonly region: Region,  // During a move, this and `seen` are for where it's going.
  pub readonly seen: Snapshot = Snapshot {},
  pub readonly serial: Size = 0,
  pub readonly pending: Operation? = none,
  pub readonly hold: Hold = :never_held,  // of the pending operation, or else the last
  // all that it has read or written
  pub readonly observed: ProofOnly<List<Version>> = proof_only([]),
  footprint: Footprint = Footprint.new(),  // of the same
}
  claim if @pending is some(:move(to)) { @region == to }
  claim every version in @observed { @footprint.covers(version) }
  claim every method {
    every version in old @observed { @observed.has(version) }
  }

pub fn Client.new(id: ClientId, layout: Layout, region: Region) -> Client {
  Client { id, layout, region }
}

pub fn Client.start(edit self, operation: Operation, hold: Hold = :never_held) {
  require @pending is none
  claim @region == if operation is :move(to) { to } else { old @region }

  @serial += 1
  @pending = operation
  @hold = hold
  if operation is :move(to) {
    @region = to
    @seen = @footprint.needed_in(to)
  }
}

pub fn Client.release(edit self) {
  require @hold is :holding

  @hold = :released
}

// The requests for the pending operation, if any. They're safe to send any number of times.
pub fn Client.requests(self) -> List<Envelope> {
  claim result.is_empty() == (@pending is none)
  claim every envelope in result { envelope is :request(_, request) and request.seen == @seen }

  operation = @pending else return []
  request = Request { client: @id, serial: @serial, seen: @seen, operation, hold: @hold }

  // A read is run by the shard of its first key, and any shard may answer a move, so neither relies
  // on a shard that it doesn't need.
  match operation {
    :write(key, _) => [:request(@layout.home_of(key, @region), request)]
    :read(keys) => [:request(@layout.home_of(keys[0], @region), request)]
    :move(_) => List.filled_by(@layout.shards, shard => {
      Envelope.request(Place { region: @region, shard }, request)
    })
  }
}

// Returns the outcome of the pending operation, or none if this is a late or repeated reply.
pub fn Client.on_reply(edit self, reply: Reply) -> Outcome? {
  claim @observed == old @observed + if result is some(outcome) { versions_in(outcome) } else { [] }
  claim client_keeps_truth(old self, reply, self)

  if @pending is none or reply.serial != @serial { return none }
  @pending = none
  @observed = proof_only(@observed + versions_in(reply.outcome))
  @footprint.add_versions_in(reply.outcome)
  @seen = @seen.union(match reply.outcome {
    :written(version) => Snapshot { local: version.time, line: version.needs_line }
    :read(reading) => reading.snapshot
    :moved(_) => @seen
  })

  reply.outcome
}
