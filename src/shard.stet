// The rules that one shard follows. It uses no network and no clock of its own: each call is given
// what happened, and returns the messages to send. Its `keeps_…` claims are its part of the proof
// about the whole cluster, which the files in invariants/ explain.
import ./invariants/holds { is_pinned, keeps_holding, keeps_snapshots }
import ./invariants/knowledge {
  envelope_is_true, is_well_formed, keeps_truth, moves_forward, shard_is_true,
}
import ./invariants/sessions { keeps_sessions }
import ./layout { Layout, Place }
import ./messages { ClientId, Envelope, Fetch, Hold, Message, Reply, Request }
import ./open_reads { OpenReads }
import ./replication { Batch, Inbox, Outbox, is_complete }
import ./reports { Report, Reports, progress_of }
import ./store { Record, Store }
import ./versions { Key, Region, Snapshot, Time, Version, may_depend_on }

pub type Shard {
  pub readonly layout: Layout,
  pub readonly place: Place,

  // These are on disk. A call's changes to them are saved before its messages are sent.
  pub readonly clock: Time = 0,
  pub readonly line: Time = 0,
  pub readonly store: Store,
  pub readonly outbox: Outbox,
  pub readonly inbox: Inbox,
  pub readonly last_writes: Map<ClientId, Reply> = Map(),
  pub readonly last_released_serials: Map<ClientId, Int> = Map(),

  // These are lost in a crash.
  pub readonly reports: Reports,
  pub readonly reads: OpenReads = OpenReads.new(),
}
  claim 0 <= @line <= @clock and @outbox.latest <= @clock
  claim @layout.has(@place) and @store.region == @place.region
  claim @inbox.heard.size == @layout.regions and @reports.by_shard.size == @layout.shards
  claim every time in @inbox.heard { 0 <= time <= @clock }
  claim every region: Region, batch: Batch {
    if @inbox.has_early(region, batch) {
      batch.through <= @clock
        and is_well_formed(:message(Place { ..@place, region }, @place, :batch(batch)), @layout)
    }
  }
  claim every region: Region {
    @outbox.acknowledged.has(region) == (region < @layout.regions and region != @place.region)
  }
  claim every write in @outbox.written {
    write.region == @place.region
      and @layout.home_of(write.key, write.region) == @place
      and @store.added.has(write)
  }
  claim every _, read in @reads.by_client {
    read.snapshot.local <= @clock and read.snapshot.line <= @line
  }
  claim every _, reply in @last_writes { reply.outcome is :written(_) }
  claim every client, read in @reads.by_client {
    if read.hold is :holding and @last_released_serials.get(client) is some(last) {
      last < read.serial
    }
  }
  claim every method { @place == old @place and @layout == old @layout }
  claim every method {
    every client, last in old @last_writes { @has_applied(client, last.serial) }
  }
  claim every method { @line >= old @line and @clock >= old @clock }

pub fn Shard.new(layout: Layout, place: Place) -> Shard {
  require layout.has(place)
  claim result.layout == layout and result.place == place and result.is_blank()

  Shard {
    layout,
    place,
    store: Store.new(place.region),
    outbox: Outbox.new(layout.regions_other_than(place.region)),
    inbox: Inbox.new(layout.regions),
    reports: Reports.new(layout.shards),
  }
}

// Whether it has yet to write, hear or be asked anything.
pub spec fn Shard.is_blank(self) -> Bool {
  @clock == 0
    and @store.horizon == Snapshot {}
    and @store.added.size == 0
    and @outbox.written.size == 0
    and every _, time in @outbox.acknowledged { time == 0 }
    and @last_writes.is_empty()
    and @reads.by_client.is_empty()
    and @reads.held_replies.is_empty()
    and every time in @inbox.heard { time == 0 }
    and every from: Region, batch: Batch { not @inbox.has_early(from, batch) }
    and every report in @reports.by_shard { report is none }
}

// Whether it has applied the client's write with this serial number, or a later one.
pub spec fn Shard.has_applied(self, client: ClientId, serial: Int) -> Bool {
  @last_writes.get(client) is some(last) and last.serial >= serial
}

// Whether it knows of no read by that client with the request's serial number, or a later one.
spec fn Shard.is_new(self, request: Request) -> Bool {
  (@reads.by_client.get(request.client) is not some(read) or read.serial < request.serial)
    and (@reads.held_replies.get(request.client) is not some(reply)
      or reply.serial < request.serial)
    and (@last_released_serials.get(request.client) is not some(last) or last < request.serial)
}

pub fn Shard.restart(edit self) {
  claim @outbox.written == old @outbox.written
  claim keeps_sessions(old self, [], self, [])
  claim keeps_truth(old self, [], self, [])

  @reports = Reports.new(@layout.shards)
  @reads = OpenReads.new()
}

// Called every so often, with the time on this shard's own clock.
pub fn Shard.tick(edit self, now: Time) -> List<Envelope> {
  claim @outbox.written == old @outbox.written
  claim keeps_sessions(old self, [], self, result)
  claim keeps_truth(old self, [], self, result)
  claim keeps_snapshots(old @reads, none, @reads, result)
  claim keeps_holding(old @reads, none, @reads, result)

  // The clocks may all be standing at a reading that's ahead of their own. If they stayed on the
  // line, it would stop, and a healthy region would look no different from a silent one.
  @clock = max(@clock, max(now, @line + 1))
  report = @report()
  @reports.record(@place.shard, report)

  line = @reports.laggard().heard()
  @catch_up(Snapshot { local: line, line })
  @store.collect_garbage(@reports.floor())

  @batches() + @share(report) + @send_fetches(@reads.all_fetches())
}

pub fn Shard.on_message(edit self, from: Place, message: Message) -> List<Envelope> {
  proved require is_well_formed(:message(from, @place, message), @layout)
  claim @outbox.written == old @outbox.written
  claim keeps_sessions(old self, [], self, result)
  claim keeps_truth(old self, [:message(from, @place, message)], self, result)
  claim keeps_snapshots(old @reads, none, @reads, result)
  claim keeps_holding(old @reads, none, @reads, result)

  match message {
    :batch(batch) => @on_batch(from, batch)
    :acknowledged(through) => {
      @outbox.acknowledge(from.region, through)
      []
    }
    :report(report, clock) => {
      @reports.record(from.shard, report)

      // From now on, reads here show the sender's writes, and writes here are above its snapshots.
      @clock = max(@clock, clock)
      []
    }
    :fetch(fetch) => @on_fetch(from, fetch)
    :fetched(fetch, record) => @on_fetched(fetch, record)
  }
}

pub fn Shard.on_request(edit self, request: Request, now: Time) -> List<Envelope> {
  proved require is_well_formed(:request(@place, request), @layout)

  // However often a write is requested, it's applied once.
  claim if request.operation is :write(_, _) { @has_applied(request.client, request.serial) }
  claim if request.operation is :write(key, value)
      and not (old self).has_applied(request.client, request.serial) {
    @outbox.written.last() is some(write)
      and @outbox.written == old @outbox.written + [write]
      and write.key == key
      and write.value == value
      and write.time > old @clock
      and every cause: Version {
        if request.seen.shows(cause, @place.region) { may_depend_on(write, cause) }
      }
  } else {
    @outbox.written == old @outbox.written
  }

  // A held read that's new here takes the newest snapshot, and fetches nothing if it's on hold.
  claim if request.operation is :read(_)
      and request.hold is not :never_held
      and (old self).is_new(request) {
    is_pinned(@reads, request.client, request.serial, @snapshot())
      and if request.hold is :holding {
        @reads.by_client[request.client].hold is :holding and result.is_empty()
      }
  }

  // A move never raises the line, and is answered just if the line has reached its client's.
  claim if request.operation is :move(_) {
    @line == old @line and result.is_empty() == (@line < request.seen.line)
  }

  claim keeps_sessions(old self, [:request(@place, request)], self, result)
  claim keeps_truth(old self, [:request(@place, request)], self, result)
  claim keeps_snapshots(old @reads, request, @reads, result)
  claim keeps_holding(old @reads, request, @reads, result)

  @clock = max(@clock, now)

  // A client on the move brings a line that this region may not have reached.
  if request.operation is not :move(_) { @catch_up(request.seen) }
  match request.operation {
    :write(key, value) => @on_write(request, key, value)
    :read(keys) => @on_read(request, keys)
    :move(_) => @on_move(request)
  }
}

// The newest view that's safe to read here.
pub fn Shard.snapshot(self) -> Snapshot { Snapshot { local: @clock, line: @line } }

// A line that any shard of the region has reached is safe for all of them.
fn Shard.catch_up(edit self, snapshot: Snapshot) {
  @clock = max(@clock, snapshot.local)
  @line = max(@line, snapshot.line)
}

fn Shard.on_write(edit self, request: Request, key: Key, value: Str) -> List<Envelope> {
  proved require @layout.home_of(key, @place.region) == @place

  // Writing a repeated request again would give it a new time, and so undo later writes.
  if @last_writes.get(request.client) is some(last) and last.serial >= request.serial {
    return [:reply(@place, request.client, last)]
  }

  @clock += 1
  version = Version {
    key,
    value,
    region: @place.region,
    time: @clock,
    needs_line: request.seen.line,
  }

  @store.add(version)
  @outbox.add(version)

  reply = Reply { serial: request.serial, outcome: :written(version) }
  @last_writes[request.client] = reply
  [:reply(@place, request.client, reply)]
}

type ReadResponse = open(Hold) | release | ignore | reply_again(Reply)

// What to do about a request to read, which may be new, a release, a repeat or a late copy.
fn Shard.response_to_read(self, request: Request) -> ReadResponse {
  if @reads.held_replies.get(request.client) is some(last) and last.serial >= request.serial {
    return :reply_again(last)
  }

  // An open read keeps its snapshot, so the most that a repeat can do is to end its hold.
  if @reads.by_client.get(request.client) is some(read) and read.serial >= request.serial {
    ends_hold =
      read.serial == request.serial and read.hold is :holding and request.hold is :released
    return if ends_hold { :release } else { :ignore }
  }

  // A release outlasts a crash. Otherwise a late copy of the first request could open the read
  // again when its client had moved on, and it would hold back garbage collection for good.
  if request.hold is :holding and @was_released(request) { return :open(:released) }
  :open(request.hold)
}

fn Shard.was_released(self, request: Request) -> Bool {
  @last_released_serials.get(request.client) is some(last) and last >= request.serial
}

fn Shard.on_read(edit self, request: Request, keys: [Key]) -> List<Envelope> {
  fetches: List<Fetch> = match @response_to_read(request) {
    :open(hold) => @reads.open(request.client, request.serial, @snapshot(), keys, hold)
    :release => @reads.release(request.client)
    :ignore => []
    :reply_again(reply) => return [:reply(@place, request.client, reply)]
  }

  if request.hold is :released and not @was_released(request) {
    @last_released_serials[request.client] = request.serial
  }

  @send_fetches(fetches)
}

// Until the line shows all that the client has seen, there's no answer, and the client asks again.
fn Shard.on_move(self, request: Request) -> List<Envelope> {
  if @line < request.seen.line { return [] }
  [:reply(@place, request.client, Reply { serial: request.serial, outcome: :moved(@line) })]
}

fn Shard.on_fetch(edit self, from: Place, fetch: Fetch) -> List<Envelope> {
  // Only a read that has since been closed can be behind the horizon, so nobody is waiting.
  record = @store.read(fetch.key, fetch.snapshot) else return []

  // Later writes must be stamped above the snapshot, or it would change after it was read.
  @clock = max(@clock, fetch.snapshot.local)
  [:message(@place, from, :fetched(fetch, record))]
}

fn Shard.on_fetched(edit self, fetch: Fetch, record: Record) -> List<Envelope> {
  claim keeps_snapshots(old @reads, none, @reads, result)

  reply = @reads.fill(fetch.client, fetch.snapshot, record) else return []
  [:reply(@place, fetch.client, reply)]
}

fn Shard.on_batch(edit self, from: Place, batch: Batch) -> List<Envelope> {
  proved require is_well_formed(:message(from, @place, :batch(batch)), @layout)
  claim keeps_truth(old self, [:message(from, @place, :batch(batch))], self, result)

  updates = @inbox.accept(from.region, batch)
  prove every update in updates { @layout.home_of(update.key, update.region) == from }
  prove every sender: Shard {
    if sender.place == from
        and shard_is_true(old self, sender)
        and envelope_is_true(:message(from, @place, :batch(batch)), sender) {
      every update in updates { sender.outbox.written.has(update) }
    }
  }

  for update in updates { @store.add(update) }
  prove every version: Version {
    @store.added.has(version) == ((old @store.added).has(version) or updates.has(version))
  }

  // Following the fastest clock keeps a slow one from holding the other regions' lines back.
  @clock = max(@clock, batch.through)
  prove moves_forward(old self, self)
  [:message(@place, from, :acknowledged(@inbox.heard[from.region]))]
}

fn Shard.report(self) -> Report {
  Report {
    progress: progress_of(@inbox.heard, @place.region, @clock),
    floor: @reads.floor(@snapshot()),
  }
}

fn Shard.batches(edit self) -> List<Envelope> {
  claim every envelope in result {
    envelope is :message(from, _, :batch(batch))
      and from == @place
      and is_well_formed(envelope, @layout)
      and batch.through <= @clock
      and is_complete(batch, @outbox.written)
  }

  var envelopes = List<Envelope>()
  for region in @layout.regions_other_than(@place.region) {
    for batch in @outbox.batches_for(region, @clock) {
      envelopes.push(:message(@place, Place { ..@place, region }, :batch(batch)))
    }
  }

  envelopes
}

fn Shard.share(self, report: Report) -> List<Envelope> {
  claim every envelope in result {
    envelope is :message(from, to, :report(sent, clock))
      and from == @place
      and sent == report
      and clock == @clock
      and to.region == from.region
      and @layout.has(to)
  }

  var envelopes = List<Envelope>()
  for shard in 0..@layout.shards {
    if shard != @place.shard {
      envelopes.push(:message(@place, Place { ..@place, shard }, :report(report, @clock)))
    }
  }

  envelopes
}

fn Shard.send_fetches(self, fetches: [Fetch]) -> List<Envelope> {
  fetches.map(
    fetch => Envelope.message(@place, @layout.home_of(fetch.key, @place.region), :fetch(fetch))
  )
}
