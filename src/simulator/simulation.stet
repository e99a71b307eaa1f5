// Runs an audited cluster in simulated time. The same plan always gives the same run.
import random
import /src/audit/audited { Audited }
import /src/audit/violation { Violation }
import /src/cluster { EnvelopeId, Finished }
import /src/layout { Layout, Place }
import /src/messages { ClientId, Hold, Operation }
import /src/replication { max_batch_size }
import ./driver { Clients, Driver }
import ./entries { Answer, Entry }
import ./network { Conditions, Network, Span }
import ./outages { Fault, Outage }
import ./script { StepId }
import ./status { Furthest, status_of }

const retry_interval = 20ms
const settle_check_interval = 50ms

pub type Interval = Span where it >= 1ms, "must be at least 1ms"

// After `duration`, the drawn clients and the faults stop, and the run goes on until any script is
// over and the regions agree.
pub data Plan {
  seed: Int,
  layout: Layout,
  clients: Clients,
  conditions: Conditions,
  outages: List<Outage>,
  duration: Interval,
  heartbeat: Interval,
  status_interval: Interval,
} where outages.all(outage => outage.end <= duration)

pub data Totals {
  writes: Int = 0,
  reads: Int = 0,
  protected_reads: Int = 0,  // those that withheld a write
  lost: Int = 0,
  repeated: Int = 0,
}

fn Totals.count(edit self, answer: Answer) {
  match answer {
    :wrote(_, _) => @writes += 1
    :read(read) => {
      @reads += 1
      if read.withheld is not none { @protected_reads += 1 }
    }
    :moved(_, _, _) | :kept(_, _) => {}
  }
}

type Event =
  | tick(Place)
  | arrive(EnvelopeId)
  | arrive_again(EnvelopeId)
  | start_task(ClientId)
  | release(ClientId)
  | retry(ClientId, serial: Int)
  | list_kept(StepId)
  | begin(Fault)
  | end(Fault)
  | report_status
  | calm_down
  | check_settled

data Scheduled { at: Duration, order: Int, event: Event }

fn is_sooner(a: Scheduled, b: Scheduled) -> Bool { (a.at, a.order) < (b.at, b.order) }

pub type Simulation {
  plan: Plan,
  driver: Driver,
  network: Network,
  rng: random.Rng,
  agenda: Heap<Scheduled> = Heap(),
  scheduled_count: Int = 0,
  furthest: List<Furthest>,  // by region
  pub readonly audited: Audited,
  pub readonly now: Duration = 0s,
  pub readonly totals: Totals = Totals {},
}

pub fn Simulation.new(take plan: Plan) -> Simulation {
  driver = Driver.new(plan.clients, plan.duration)
  var simulation = Simulation {
    audited: Audited.new(plan.layout, driver.client_regions(plan.layout.regions)),
    network: Network.new(plan.layout, plan.conditions, random.stream(plan.seed, 1)),
    rng: random.stream(plan.seed, 2),
    furthest: List.filled(plan.layout.regions, Furthest.new()),
    driver,
    plan,
  }

  simulation.schedule_first_events()
  simulation
}

// Runs until there's something to tell. The last entry is `:settled`.
pub fn Simulation.next_entry(edit self) -> Entry {
  // It fails if the audit does, and it only says that the run has settled if the audit agrees.
  claim if succeeds {
    Audited.tick never failed
      and Audited.crash never failed
      and Audited.deliver never failed
      and Simulation.check_settled never failed
  }

  claim if succeeds and result is :settled { last Audited.has_settled returned true }

  loop {
    next = @agenda.pop(is_sooner) else panic("the shards never stop ticking")
    @now = next.at
    first_sent = @audited.cluster.sent_count
    entry = @handle(next.event)
    for id in first_sent..@audited.cluster.sent_count {
      @schedule(@network.travel_time(@audited.cluster.in_flight[id]), :arrive(id))
    }

    if entry is some(found) { return found }
  }
}

fn Simulation.schedule_first_events(edit self) {
  for outage in copy @plan.outages {
    @schedule(outage.start, :begin(outage.fault))
    @schedule(outage.end, :end(outage.fault))
  }

  for place in @plan.layout.places() {
    @schedule(@rng.below(@plan.heartbeat.micros()) * 1us, :tick(place))
  }

  for client in 0..@audited.cluster.clients.size { @schedule_next_task(client) }
  for (id, time) in @driver.kept_steps() { @schedule(time, :list_kept(id)) }

  @schedule(@plan.status_interval, :report_status)
  @schedule(@plan.duration, :calm_down)
}

fn Simulation.schedule(edit self, wait: Duration, event: Event) {
  @agenda.push(Scheduled { at: @now + wait, order: @scheduled_count, event }, is_sooner)
  @scheduled_count += 1
}

// The client must be idle.
fn Simulation.schedule_next_task(edit self, id: ClientId) {
  pause = @driver.pause(@audited.cluster.clients[id], @now, edit @rng) else return
  @schedule(pause, :start_task(id))
}

fn Simulation.handle(edit self, event: Event) -> Entry? {
  match event {
    :tick(place) => @tick(place)
    :start_task(client) => @start_task(client)
    :release(client) => @audited.release(client)
    :retry(client, serial) => @retry(client, serial)
    :list_kept(id) => return @driver.list_kept(id, @audited.cluster, @now)
    :arrive(id) => return @arrive(id, repeat_after: @network.repeat_after())
    :arrive_again(id) => return @arrive(id, repeat_after: none)
    :begin(fault) => return @begin(fault)
    :end(fault) => return @end(fault)
    :report_status => return @report_status()
    :calm_down => return @calm_down()
    :check_settled => return @check_settled()
  }

  none
}

fn Simulation.tick(edit self, place: Place) {
  if not @network.has(:crash(place)) { @audited.tick(place, @network.clock_at(place, @now)) }
  @schedule(@plan.heartbeat, :tick(place))

  // Only a tick moves a region's line. A client just passes it on from one shard to another.
  @furthest[place.region].note(@audited.cluster.shards[place].line, @now)
}

fn Simulation.start_task(edit self, id: ClientId) {
  task = @driver.next_task(@audited.cluster.clients[id], @now, edit @rng) else return
  match task.until {
    none => @start(id, task.operation, :never_held)
    some(until) if until <= @now => @start(id, task.operation, :released)
    some(until) => {
      @start(id, task.operation, :holding)
      @schedule(until - @now, :release(id))
    }
  }
}

fn Simulation.start(edit self, client: ClientId, operation: Operation, hold: Hold) {
  @audited.start(client, operation, hold)
  @schedule(retry_interval, :retry(client, @audited.cluster.clients[client].serial))
}

fn Simulation.retry(edit self, id: ClientId, serial: Int) {
  client = @audited.cluster.clients[id]
  if client.serial != serial or client.pending is none { return }
  @audited.send_request(id)
  @schedule(retry_interval, :retry(id, serial))
}

fn Simulation.arrive(edit self, id: EnvelopeId, repeat_after: Duration?) -> Entry? {
  envelope = @audited.cluster.in_flight[id]
  is_lost = @network.loses(envelope)
  if is_lost { @totals.lost += 1 }

  // Only a request makes a node look at its own clock.
  clock = if envelope is :request(to, _) { @network.clock_at(to, @now) } else { 0 }
  finished = if is_lost { none } else { @audited.deliver(id, clock) }

  if repeat_after is some(wait) {
    @totals.repeated += 1
    @schedule(wait, :arrive_again(id))
  } else {
    @audited.discard(id)
  }

  @finish_task(try finished)
}

fn Simulation.finish_task(edit self, take finished: Finished) -> Entry? {
  @schedule_next_task(finished.client)
  client = @audited.cluster.clients[finished.client]
  answer = @driver.answer(client, finished.outcome, @audited)
  @totals.count(answer)
  @driver.finish_task(client, answer, @now)
}

fn Simulation.begin(edit self, fault: Fault) -> Entry? {
  was_active = @network.has(fault)
  @network.begin(fault)
  if fault is :crash(place) { @audited.crash(place) }
  if was_active { none } else { :began(fault) }
}

fn Simulation.end(edit self, fault: Fault) -> Entry? {
  @network.end(fault)
  if @network.has(fault) { none } else { :ended(fault) }
}

fn Simulation.report_status(edit self) -> Entry {
  @schedule(@plan.status_interval, :report_status)
  :statuses(List.filled_by(@plan.layout.regions, region => {
    still_for = @now - @furthest[region].since
    status_of(@audited.cluster, region, still_for, place => @network.has(:crash(place)))
  }))
}

fn Simulation.calm_down(edit self) -> Entry {
  @network.stop_losing()
  @schedule(settle_check_interval, :check_settled)
  :calm
}

fn Simulation.check_settled(edit self) -> Entry? {
  if not @driver.has_steps_left() and @audited.has_settled() { return :settled }

  // A backlog drains by at least a batch for each round trip, and the rest needs just a few more.
  slow_round_trip = @plan.conditions.delay * 4 + @plan.heartbeat * 2 + retry_interval
  quiet_since = max(@plan.duration, @driver.last_step_finished())
  if @now > quiet_since + slow_round_trip * (@totals.writes / max_batch_size + 20) {
    fail Violation.never_settled
  }

  @schedule(settle_check_interval, :check_settled)
  none
}
