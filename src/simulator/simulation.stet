// Runs an audited cluster in simulated time. The same plan always gives the same run.
import random
import /src/audit/audited { Audited }
import /src/audit/violation { Violation }
import /src/cluster { EnvelopeId, Finished }
import /src/layout { Layout, Place }
import /src/messages { ClientId, Envelope, Hold, Operation }
import /src/replication { max_batch_size }
import /src/store { Record }
import /src/versions { Key, Region, Snapshot, Version }
import ./entries { Answer, Entry, FinishedStep, Read, Withheld }
import ./names { client_name }
import ./network { Conditions, Network, Span }
import ./outages { Fault, Outage }
import ./script { Script, StepId, stored_value }
import ./status { Furthest, status_of }
import ./workload { Workload, think_time }

const retry_interval = 20ms
const settle_check_interval = 50ms

pub type Interval = Span where it >= 1ms, "must be at least 1ms"

// After `duration`, the drawn clients and the faults stop, and the run goes on until any script is
// over and the regions agree.
pub data Plan {
  seed: Int,
  layout: Layout,
  workload: Workload,
  script: Script? = none,  // runs in place of the workload
  conditions: Conditions,
  outages: List<Outage>,
  duration: Interval,
  heartbeat: Interval,
  status_interval: Interval,
} where outages.all(outage => outage.end <= duration)

pub data Totals {
  writes: Int = 0,
  reads: Int = 0,
  protected_reads: Int = 0,  // those that withheld a write
  lost: Int = 0,
  repeated: Int = 0,
}

fn Totals.count(edit self, answer: Answer) {
  match answer {
    :wrote(_, _) => @writes += 1
    :read(read) => {
      @reads += 1
      if read.withheld is not none { @protected_reads += 1 }
    }
    :moved(_, _, _) | :kept(_, _) => {}
  }
}

type Event =
  | tick(Place)
  | arrive(EnvelopeId)
  | arrive_again(EnvelopeId)
  | start_operation(ClientId)
  | start_step(StepId)
  | release(ClientId)
  | retry(ClientId, serial: Int)
  | begin(Fault)
  | end(Fault)
  | report_status
  | calm_down
  | check_settled

data Scheduled { at: Duration, order: Int, event: Event }

fn is_sooner(a: Scheduled, b: Scheduled) -> Bool { (a.at, a.order) < (b.at, b.order) }

pub type Simulation {
  plan: Plan,
  network: Network,
  rng: random.Rng,
  agenda: Heap<Scheduled> = Heap(),
  scheduled_count: Int = 0,
  steps_left: Size,
  last_step_finished: Duration = 0s,
  furthest: List<Furthest>,  // by region
  pub readonly audited: Audited,
  pub readonly now: Duration = 0s,
  pub readonly totals: Totals = Totals {},
}

pub fn Simulation.new(plan: Plan) -> Simulation {
  client_regions = if plan.script is some(script) {
    script.clients.map(client => client.first_region)
  } else {
    plan.workload.client_regions(plan.layout.regions)
  }

  var simulation = Simulation {
    plan,
    network: Network.new(plan.layout, plan.conditions, random.stream(plan.seed, 1)),
    rng: random.stream(plan.seed, 2),
    steps_left: plan.script?.steps.size else 0,
    furthest: List.filled(plan.layout.regions, Furthest.new()),
    audited: Audited.new(plan.layout, client_regions),
  }

  simulation.schedule_first_events()
  simulation
}

// Runs until there's something to tell. The last entry is `:settled`.
pub fn Simulation.next_entry(edit self) -> Entry {
  // It fails if the audit does, and it only says that the run has settled if the audit agrees.
  claim if succeeds {
    Audited.tick never failed
      and Audited.crash never failed
      and Audited.deliver never failed
      and Simulation.check_settled never failed
  }

  claim if succeeds and result is :settled { last Audited.has_settled returned true }

  loop {
    next = @agenda.pop(is_sooner) else panic("the shards never stop ticking")
    @now = next.at
    first_sent = @audited.cluster.sent_count
    entry = @handle(next.event)
    for id in first_sent..@audited.cluster.sent_count {
      @schedule(@network.travel_time(@audited.cluster.in_flight[id]), :arrive(id))
    }

    if entry is some(found) { return found }
  }
}

fn Simulation.schedule_first_events(edit self) {
  for outage in copy @plan.outages {
    @schedule(outage.start, :begin(outage.fault))
    @schedule(outage.end, :end(outage.fault))
  }

  for place in @plan.layout.places() {
    @schedule(@rng.below(@plan.heartbeat.micros()) * 1us, :tick(place))
  }

  for client in 0..@audited.cluster.clients.size { @schedule_next_operation(client) }

  for id in 0..@steps_left {
    step = @script().steps[id]
    if step.action is :kept(_) { @schedule(step.time, :start_step(id)) }
  }

  @schedule(@plan.status_interval, :report_status)
  @schedule(@plan.duration, :calm_down)
}

fn Simulation.schedule(edit self, wait: Duration, event: Event) {
  @agenda.push(Scheduled { at: @now + wait, order: @scheduled_count, event }, is_sooner)
  @scheduled_count += 1
}

// The client must be idle.
fn Simulation.schedule_next_operation(edit self, client: ClientId) {
  script = @plan.script else {
    @schedule(think_time(edit @rng), :start_operation(client))
    return
  }

  id = script.next_step(client, @audited.cluster.clients[client].serial) else return
  @schedule(max(script.steps[id].time - @now, 0s), :start_step(id))
}

fn Simulation.script(self) -> read Script { @plan.script else panic("only a script has steps") }

fn Simulation.handle(edit self, event: Event) -> Entry? {
  match event {
    :tick(place) => @tick(place)
    :start_operation(client) => @start_operation(client)
    :release(client) => @audited.release(client)
    :retry(client, serial) => @retry(client, serial)
    :start_step(id) => return @start_step(id)
    :arrive(id) => return @arrive(id, repeat_after: @network.repeat_after())
    :arrive_again(id) => return @arrive(id, repeat_after: none)
    :begin(fault) => return @begin(fault)
    :end(fault) => return @end(fault)
    :report_status => return @report_status()
    :calm_down => return @calm_down()
    :check_settled => return @check_settled()
  }

  none
}

fn Simulation.tick(edit self, place: Place) {
  if not @network.has(:crash(place)) { @audited.tick(place, @network.clock_at(place, @now)) }
  @schedule(@plan.heartbeat, :tick(place))

  // Only a tick moves a region's line. A client just passes it on from one shard to another.
  @furthest[place.region].note(@audited.cluster.shards[place].line, @now)
}

fn Simulation.start_operation(edit self, client: ClientId) {
  if @now >= @plan.duration { return }
  @start(client, @plan.workload.next_operation(@audited.cluster.clients[client], edit @rng))
}

fn Simulation.start_step(edit self, id: StepId) -> Entry? {
  match @script().steps[id].action {
    :write(client, key, value) => @start(client, :write(key, stored_value(value, id)))
    :read(client, keys, none) => @start(client, :read(keys))
    :read(client, keys, some(until)) if until <= @now => @start(client, :read(keys), :released)
    :read(client, keys, some(until)) => {
      @start(client, :read(keys), :holding)
      @schedule(until - @now, :release(client))
    }
    :move(client, _, to) => @start(client, :move(to))
    :kept(key) => return @finish_step(id, :kept(key, @stored_versions(key)))
  }

  none
}

// By region. A shard that's down still has its disk.
fn Simulation.stored_versions(self, key: Key) -> List<List<Version>> {
  List.filled_by(@plan.layout.regions, region => {
    @audited.cluster.shards[@plan.layout.home_of(key, region)].store.versions_of(key)
  })
}

fn Simulation.start(edit self, client: ClientId, operation: Operation, hold: Hold = :never_held) {
  @audited.start(client, operation, hold)
  @schedule(retry_interval, :retry(client, @audited.cluster.clients[client].serial))
}

fn Simulation.retry(edit self, id: ClientId, serial: Int) {
  client = @audited.cluster.clients[id]
  if client.serial != serial or client.pending is none { return }
  @audited.send_request(id)
  @schedule(retry_interval, :retry(id, serial))
}

fn Simulation.arrive(edit self, id: EnvelopeId, repeat_after: Duration?) -> Entry? {
  envelope = @audited.cluster.in_flight[id]
  is_lost = @network.loses(envelope)
  if is_lost { @totals.lost += 1 }

  // Only a request makes a node look at its own clock.
  clock = if envelope is :request(to, _) { @network.clock_at(to, @now) } else { 0 }
  finished = if is_lost { none } else { @audited.deliver(id, clock) }

  if repeat_after is some(wait) {
    @totals.repeated += 1
    @schedule(wait, :arrive_again(id))
  } else {
    @audited.discard(id)
  }

  @finish(try finished)
}

fn Simulation.finish(edit self, take finished: Finished) -> Entry? {
  client = finished.client
  @schedule_next_operation(client)
  answer = @answer(finished)
  @totals.count(answer)
  if @plan.script is not none { return @finish_step(@latest_step(client), answer) }
  if answer is :read(read) { :read(read) } else { none }
}

fn Simulation.answer(self, take finished: Finished) -> Answer {
  Finished { client, outcome } = take finished
  by = if @plan.script is some(script) { script.clients[client].name } else { client_name(client) }
  region = @audited.cluster.clients[client].region
  match take outcome {
    :written(version) => :wrote(by, version)
    :read(reading) => {
      withheld = @choose_withheld(@newest_records(region, reading.records))
      :read(Read { by, region, reading, withheld, began_again: @audited.holds.began_again(client) })
    }
    :moved(_) => {
      :move(_, from, _) =
        @script().steps[@latest_step(client)].action else panic("the step isn't a move")
      :moved(by, from, region)
    }
  }
}

// A drawn read's row is only an example, so it takes the first such write in the order that the
// records were fetched. A script's rows are compared from run to run, so its choice mustn't depend
// on that order. It pays for a sort by record, and for a search for the cause.
fn Simulation.choose_withheld(self, newest: [Record]) -> Withheld? {
  if @plan.script is none {
    return Withheld { write: try @audited.history.effect_without_cause(newest) }
  }

  broken = try @audited.history.broken_dependency(newest)
  Withheld { write: broken.effect, cause: broken.cause }
}

fn Simulation.latest_step(self, client: ClientId) -> StepId {
  @script().clients[client].steps[@audited.cluster.clients[client].serial - 1]
}

fn Simulation.finish_step(edit self, id: StepId, take answer: Answer) -> Entry {
  @steps_left -= 1
  @last_step_finished = @now
  :step(FinishedStep { id, time: @script().steps[id].time, answer })
}

// The same records as they would be read with no line at all.
fn Simulation.newest_records(self, region: Region, records: [Record]) -> List<Record> {
  everything = Snapshot { local: Int.max_value(), line: Int.max_value() }
  records.map(record => {
    shard = @audited.cluster.shards[@plan.layout.home_of(record.key, region)]
    shard.store.read(record.key, everything) else panic("no horizon is that late")
  })
}

fn Simulation.begin(edit self, fault: Fault) -> Entry? {
  was_active = @network.has(fault)
  @network.begin(fault)
  if fault is :crash(place) { @audited.crash(place) }
  if was_active { none } else { :began(fault) }
}

fn Simulation.end(edit self, fault: Fault) -> Entry? {
  @network.end(fault)
  if @network.has(fault) { none } else { :ended(fault) }
}

fn Simulation.report_status(edit self) -> Entry {
  @schedule(@plan.status_interval, :report_status)
  :statuses(List.filled_by(@plan.layout.regions, region => {
    still_for = @now - @furthest[region].since
    status_of(@audited.cluster, region, still_for, place => @network.has(:crash(place)))
  }))
}

fn Simulation.calm_down(edit self) -> Entry {
  @network.stop_losing()
  @schedule(settle_check_interval, :check_settled)
  :calm
}

fn Simulation.check_settled(edit self) -> Entry? {
  if @steps_left == 0 and @audited.has_settled() { return :settled }

  // A backlog drains by at least a batch for each round trip, and the rest needs just a few more.
  slow_round_trip = @plan.conditions.delay * 4 + @plan.heartbeat * 2 + retry_interval
  quiet_since = max(@plan.duration, @last_step_finished)
  if @now > quiet_since + slow_round_trip * (@totals.writes / max_batch_size + 20) {
    fail Violation.never_settled
  }

  @schedule(settle_check_interval, :check_settled)
  none
}
