import /src/audit/audited { force_line_at }
import /src/versions { Region }
import ./network { Percent }
import ./outages { parse_crash, parse_cut, random_outages }
import ./status { Status }
import ./workload { Workload, think_time }

const b1 = Place { region: 1, shard: 1 }

fn drawn(clients_per_region: Size) -> Clients {
  :drawn(Workload { clients_per_region, keys: 4, keys_per_read: 3 })
}

pub const quiet = Plan {
  seed: 1,
  layout: Layout { regions: 3, shards: 2 },
  clients: drawn(2),
  conditions: Conditions { delay: 40ms, skew: 0s, loss: 0, repeats: 0 },
  outages: [],
  duration: 1s,
  heartbeat: 10ms,
  status_interval: 400ms,
}

fn entries_of(plan: Plan) -> List<Entry> {
  var simulation = Simulation.new(plan), entries = List<Entry>()
  while entries.last() is not some(:settled) { entries.push(simulation.next_entry()) }
  entries
}

// Stops at the first entry that's at or after this time.
pub fn run_until(edit simulation: Simulation, time: Duration) {
  while simulation.now < time { _ = simulation.next_entry() }
}

fn Simulation.run_to(edit self, entry: Entry) {
  while @next_entry() != entry { expect @now <= @plan.duration }
}

fn statuses_of(plan: Plan) -> List<List<Status>> {
  entries_of(plan).filter_map(entry => if entry is :statuses(all) { all } else { none })
}

type Few = Int where 1 <= it <= 3

test "every run keeps the rules and settles" (
  seed: Int,
  regions: Few,
  shards: Few,
  loss: Percent,
  repeats: Percent,
  skew_ms: u16,
) {
  shape = Layout { regions, shards }
  var rng = random.new(seed)
  conditions = Conditions { delay: 40ms, skew: Int(skew_ms) * 1ms, loss, repeats }
  faults = random_outages(4, shape, 1s, edit rng)
  entries = entries_of(Plan { ..quiet, seed, layout: shape, conditions, outages: faults })
  expect entries.has(:calm)
}

test "the same plan gives the same run, and another seed doesn't" {
  expect entries_of(quiet) == entries_of(quiet)
  expect entries_of(quiet) != entries_of(Plan { ..quiet, seed: 2 })
}

test "the seed changes both the network and the clients" {
  skewed = Plan { ..quiet, conditions: Conditions { ..quiet.conditions, skew: 1s } }
  var first = Simulation.new(skewed), second = Simulation.new(Plan { ..skewed, seed: 2 })
  expect first.network.clock_at(b1, 0s) != second.network.clock_at(b1, 0s)
  expect think_time(edit first.rng) != think_time(edit second.rng)
}

test "once it's calm, nothing more is lost or started, and the totals have every operation" {
  var simulation =
    Simulation.new(Plan { ..quiet, conditions: Conditions { ..quiet.conditions, loss: 30 } })

  simulation.run_to(:calm)
  lost = simulation.totals.lost
  started = simulation.audited.cluster.clients.sum(client => client.serial)
  while simulation.next_entry() is not :settled {}

  totals = simulation.totals
  expect lost > 0 and totals.lost == lost
  expect totals.writes > 0 and totals.reads > 0 and totals.writes + totals.reads == started
}

// The next tests are about lines: when they move, who is blamed, and how far behind they are.

test "heartbeats keep the line moving with no clients at all, however skewed the clocks" {
  conditions = Conditions { ..quiet.conditions, skew: each(0s, 1h) }
  statuses = statuses_of(Plan { ..quiet, clients: drawn(0), conditions })
  for region in 0..3 {
    expect statuses[1][region].line - statuses[0][region].line > 350_000
    expect statuses[1][region].lag < 200_000
  }
}

test "a cut link stops one region's line, and reads there withhold what they must" {
  plan = Plan { ..quiet, outages: parse_cut("C:B1@100ms..1s", quiet.layout) }
  statuses = statuses_of(plan)
  expect statuses[0][1].line == statuses[1][1].line and statuses[0][0].line < statuses[1][0].line
  expect statuses[1][1].holder == Place { region: 1, shard: 1 }
    and statuses[1][1].reason == :waiting_on(2)
  expect entries_of(plan)
    .any(entry => entry is :read(read) and read.region == 1 and read.withheld is not none)
}

test "a long cut doesn't stop the line of the region at its other end" {
  pair = Layout { regions: 2, shards: 1 }
  [[a, b]] = statuses_of(Plan {
    ..quiet,
    layout: pair,
    clients: drawn(30),
    outages: parse_cut("A:B@100ms..3s", pair),
    duration: 3s,
    status_interval: 2900ms,
  }) else {
    panic("there's one status")
  }

  expect b.lag > 2_700_000 and b.reason == :waiting_on(0)
  expect a.lag < 200_000
}

type Several = Int where 2 <= it <= 4
type Lossy = Int where 0 <= it <= 50  // Any more, and the healthy regions might not get through.
type StartMs = Int where 0 <= it <= 300

test "a line that's stuck on an outage never blames a healthy region" (
  seed: Int,
  regions: Several,
  shards: Few,
  is_crash: Bool,
  start_ms: StartMs,
  loss: Lossy,
  repeats: Percent,
) {
  var rng = random.new(seed)
  shape = Layout { regions, shards }
  source = Place { region: rng.below(regions), shard: rng.below(shards) }
  target = Place { ..source, region: (source.region + rng.between(1, regions - 1)) % regions }
  fault: Fault = if is_crash { :crash(source) } else { :cut(source.region, target) }
  statuses = statuses_of(Plan {
    ..quiet,
    seed,
    layout: shape,
    conditions: Conditions { delay: 40ms, skew: 100ms, loss, repeats },
    outages: [Outage { fault, start: start_ms * 1ms, end: 1s }],
  })

  stuck = statuses[1][target.region]
  expect stuck.holder == target and stuck.reason == :waiting_on(source.region)
}

type Skew = Int where 0 <= it <= 3600  // in seconds

// Idle shards have nothing but heartbeats to move their clocks.
fn idle_plan(seed: Int, layout: Layout, skew: Skew, outages: List<Outage>) -> Plan {
  Plan {
    ..quiet,
    seed,
    layout,
    clients: drawn(0),
    conditions: Conditions { ..quiet.conditions, skew: skew * 1s },
    outages,
  }
}

test "whichever clock is fastest, idle regions blame the one that they don't hear" (
  seed: Int,
  regions: Several,
  shards: Few,
  skew: Skew,
  start_ms: StartMs,
  is_crash: Bool,
) {
  shape = Layout { regions, shards }
  for gone in 0..regions {
    faults = shape.places().filter_map(place => {
      if (place.region == gone) != is_crash { return none }
      fault: Fault = if is_crash { :crash(place) } else { :cut(gone, place) }
      Outage { fault, start: start_ms * 1ms, end: 1s }
    })

    for region, status in statuses_of(idle_plan(seed, shape, skew, faults))[1] {
      if region != gone { expect status.reason == :waiting_on(gone) }
    }
  }
}

test "whatever a restart does to the clocks, heartbeats get every line moving again" (
  seed: Int,
  regions: Few,
  shards: Few,
  skew: Skew,
) {
  shape = Layout { regions, shards }
  faults = shape.places().map(place => Outage { fault: :crash(place), start: 50ms, end: 100ms })
  statuses = statuses_of(idle_plan(seed, shape, skew, faults))
  for region in 0..regions { expect statuses[1][region].line > statuses[0][region].line }
}

test "a line lags by about the delay between regions" {
  delay = each(50ms, 200ms)
  plan = Plan { ..quiet, conditions: Conditions { ..quiet.conditions, delay } }

  // A link takes from 40% to 180% of the delay, and the news then waits for a few heartbeats.
  for status in statuses_of(plan)[1] {
    expect delay * 2 / 5 <= status.lag * 1us <= delay * 9 / 5 + quiet.heartbeat * 4
  }
}

test "a line is as far behind as the latest clock, or as long as it has stood still" (
  seed: Int,
  regions: Few,
  shards: Few,
  skew: Skew,
  has_clients: Bool,
) {
  var rng = random.new(seed)
  shape = Layout { regions, shards }
  var plan = idle_plan(seed, shape, skew, random_outages(4, shape, 1s, edit rng))
  plan.status_interval = 1ms
  if has_clients { plan.clients = quiet.clients }

  // Each line moved within 1 ms before the first row that showed it.
  var simulation = Simulation.new(plan), first_shown = Map<(Region, Int), Duration>()
  for region in 0..regions { first_shown[(region, 0)] = 0s }
  while simulation.now < plan.duration {
    :statuses(statuses) = simulation.next_entry() else continue
    clocks = simulation.audited.cluster.shards.map((_, shard) => shard.clock)
    for region, status in statuses {
      by_clock = (clocks.max() else panic("there are no shards")) - status.line
      still =
        (simulation.now - first_shown.get_or_insert((region, status.line), simulation.now)).micros()
      expect max(by_clock, still) <= status.lag <= max(by_clock, still + 1000)
    }
  }
}

// The next tests check that the faults which a run reports really happen to its cluster.

test "a crash wipes the shard's memory, and it then does nothing until it restarts" {
  var simulation =
    Simulation.new(Plan { ..quiet, outages: parse_crash("B1@500ms..900ms", quiet.layout) })
  run_until(edit simulation, 400ms)
  expect simulation.audited.cluster.shards[b1].reports.by_shard.all(report => report is not none)

  simulation.run_to(:began(:crash(b1)))
  crashed = simulation.audited.cluster.shards[b1]
  expect crashed.reports.by_shard.all(report => report is none)
    and crashed.reads.by_client.is_empty()

  simulation.run_to(:ended(:crash(b1)))
  after = simulation.audited.cluster.shards[b1]
  expect after.snapshot() == crashed.snapshot() and after.inbox.heard == crashed.inbox.heard
  expect after.reports.by_shard == crashed.reports.by_shard

  simulation.run_to(:calm)
  expect simulation.audited.cluster.shards[b1].line > crashed.line
}

test "overlapping outages are told as one" {
  faults =
    parse_cut("C:B1@100ms..500ms", quiet.layout) + parse_cut("C:B1@300ms..700ms", quiet.layout)
  entries = entries_of(Plan { ..quiet, outages: faults })
  expect entries.count(entry => entry is :began(_) | :ended(_)) == 2
}

test "a tick and a request each go by the shard's own skewed clock" {
  var simulation =
    Simulation.new(Plan { ..quiet, conditions: Conditions { ..quiet.conditions, skew: 1s } })

  simulation.now = 5s
  place = Place { region: 0, shard: each(0, 1) }
  if each(true, false) {
    _ = simulation.handle(:tick(place))
  } else {
    simulation.audited.start(0, :read([place.shard]))
    _ = simulation.handle(:arrive(0))
  }

  clock = simulation.audited.cluster.shards[place].clock
  expect clock == simulation.network.clock_at(place, 5s) and clock != 5s.micros()
}

// Two idle shards with no delay between them. By the time it's calm, they've sent 200 heartbeats,
// and an acknowledgment for each time that one has arrived.
fn idle_pair(loss: Percent, repeats: Percent) -> Simulation {
  var simulation = Simulation.new(Plan {
    ..quiet,
    layout: Layout { regions: 2, shards: 1 },
    clients: drawn(0),
    conditions: Conditions { delay: 0s, skew: 0s, loss, repeats },
  })

  simulation.run_to(:calm)
  simulation
}

table Fate     | loss: Percent | repeats: Percent | acknowledged: Int | totals: Totals {
  arrives_once | 0             | 0                | 200               | Totals {}
  is_repeated  | 0             | 100              | 400               | Totals { repeated: 600 }
  is_lost      | 100           | 0                | 0                 | Totals { lost: 200 }
}

test "a message that's counted as repeated arrives twice, and one counted as lost never does" {
  fate = each(Fate.all)
  simulation = idle_pair(fate.loss, fate.repeats)
  expect simulation.audited.cluster.sent_count == 200 + fate.acknowledged
  expect simulation.totals == fate.totals
  expect simulation.audited.cluster.in_flight.is_empty()
}

test "a repeat comes later than the first arrival" {
  conditions = Conditions { ..quiet.conditions, repeats: 100 }
  var simulation = Simulation.new(Plan { ..quiet, conditions })
  simulation.audited.start(0, :read([0]))
  _ = simulation.handle(:arrive(0))
  expect simulation.agenda.unordered().any(next => next.event == :arrive_again(0) and next.at > 0s)
}

// These runs fail.

test "a run fails at whichever step the audit finds a fault" {
  var simulation = Simulation.new(Plan { ..quiet, clients: drawn(1) })
  a0 = Place { region: 0, shard: 0 }
  simulation.audited.start(0, :read([0]))
  force_line_at(edit simulation.audited, a0, 100)
  simulation.audited.crash(a0)  // The audit sees that line.
  force_line_at(edit simulation.audited, a0, 99)

  simulation.agenda = Heap()
  simulation.schedule(0s, each(Event.tick(a0), :arrive(0), :arrive_again(0), :begin(:crash(a0))))
  simulation.schedule(0s, :calm_down)
  expect simulation.next_entry() fails :line_moved_back
}

test "a run whose regions can't agree fails, a few seconds after the faults should have stopped" {
  var simulation = Simulation.new(quiet)
  begin_for_good(edit simulation, :cut(0, Place { region: 1, shard: 0 }))
  expect run_until(edit simulation, 10s) fails :never_settled
  expect simulation.now > 2s
}

// The rest are for other modules' tests, which can't reach inside a Simulation.

// A run with these totals, which has sent just one message.
pub fn with_one_sent(totals: Totals) -> Simulation {
  var simulation = Simulation { ..Simulation.new(quiet), totals }
  simulation.audited.start(0, :read([0]))
  simulation
}

// A run that has just stopped losing messages. With no delay, hardly any are still on their way.
pub fn calmed_run(loss: Percent, repeats: Percent, outage_count: Size) -> Simulation {
  var rng = random.new(quiet.seed)
  var simulation = Simulation.new(Plan {
    ..quiet,
    conditions: Conditions { delay: 0s, skew: 0s, loss, repeats },
    outages: random_outages(outage_count, quiet.layout, quiet.duration, edit rng),
  })

  simulation.run_to(:calm)
  simulation
}

// No plan can have a fault that never ends.
pub fn begin_for_good(edit simulation: Simulation, fault: Fault) { simulation.network.begin(fault) }

pub fn start_task_now(edit simulation: Simulation, client: ClientId) {
  simulation.start_task(client)
}

pub fn is_settled_now(edit simulation: Simulation) -> Bool {
  simulation.check_settled() is not none
}
