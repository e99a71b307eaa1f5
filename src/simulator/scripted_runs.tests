// Runs scripts through the simulation: first some that are written by hand, and then drawn ones.
import random
import /src/audit/history { Dependency }
import /src/layout { Layout, Place }
import /src/store { Record }
import /src/versions { Key, Region, Version }
import ./entries { FinishedStep, Read, Withheld }
import ./names { region_name }
import ./network { Conditions, Percent }
import ./outages { Outage, parse_crash, parse_cut, random_outages }
import ./script { Script, StepId, parse_script, plain_value }
import ./simulation {
  Plan, Simulation, Totals, begin_for_good, is_settled_now, quiet, run_until, start_task_now,
}

fn scripted(file: Str, plan: Plan = quiet) -> Plan {
  Plan { ..plan, clients: :scripted(parse_script(file, plan.layout, plan.duration)) }
}

data Row { at: Duration, step: FinishedStep }

// The steps in the order that they finish.
fn rows_of(plan: Plan) -> List<Row> {
  var simulation = Simulation.new(plan), rows = List<Row>()
  loop {
    entry = simulation.next_entry()
    if entry is :settled { return rows }
    if entry is :step(step) { rows.push(Row { at: simulation.now, step }) }
  }
}

test "a step waits for its time and for its own client, and for nobody else" {
  file = "200ms ann@A write k1=x\n200ms ann@A write k0=y\n300ms al@A read k0\n900ms ann@A read k0"
  rows =
    rows_of(scripted(file, Plan { ..quiet, outages: parse_crash("A1@0s..600ms", quiet.layout) }))
  expect rows.map(row => row.step.id) == [2, 0, 1, 3]
  expect 300ms < rows[0].at < 310ms and 600ms < rows[1].at < 630ms
  expect rows[2].at - rows[1].at <= 4ms and 900ms < rows[3].at < 910ms
}

test "a read is run by the shard of the first record that it lists" {
  plan = Plan { ..quiet, conditions: Conditions { ..quiet.conditions, delay: 0s } }
  first = each(0, 1)
  var simulation = Simulation.new(scripted("0s ann@B read k{first} k{1 - first}", plan))
  start_task_now(edit simulation, 0)
  expect simulation.audited.cluster.in_flight[0] is :request(to, _) and to.shard == first
}

test "steps still run when they've waited far past the duration, and each is counted" {
  var simulation = Simulation.new(scripted("1s ann@A write k0=x\n1s ann@A read k0\n".repeat(1000)))

  while simulation.next_entry() is not :settled {}
  expect simulation.totals == Totals { writes: 1000, reads: 1000 }
  expect simulation.now > 7s
}

test "a run hasn't settled between a client's steps" {
  var simulation = Simulation.new(scripted("1s ann@A read k0"))
  expect simulation.audited.has_settled() and not is_settled_now(edit simulation)
}

test "a script whose step can't finish fails" {
  var simulation = Simulation.new(scripted("1s ann@B read k1"))
  begin_for_good(edit simulation, :crash(Place { region: 1, shard: 1 }))
  expect run_until(edit simulation, 10s) fails :never_settled
}

test "the same value may be written again, by any client" {
  file = "0s ann@A write k0=x\n0s ann@A write k0=x\n0s bob@B write k0=x\n1s cy@C read k0"
  :read(read) = rows_of(scripted(file))[3].step.answer else panic("it's a read")
  expect read.reading.records[0].version is some(version) and plain_value(version) == "x"
}

test "a read is held until its simulated time, however far off the clocks are" (seed: Int) {
  plan = Plan { ..quiet, seed, conditions: Conditions { ..quiet.conditions, skew: 1h } }
  [row] = rows_of(scripted("100ms ann@A read k0 k1 until 600ms", plan)) else panic("there's one")
  expect 600ms < row.at <= 608ms
}

test "a held read that starts after its until goes ahead at once" {
  rows = rows_of(scripted("0s ann@A read k0 until 500ms\n0s ann@A read k0 until 100ms"))
  expect 500ms < rows[0].at < rows[1].at <= 516ms
}

// Work that grows with the square of this is far beyond a test's limits.
const large_read = 50_000

test "one read of many records costs little" {
  var writes = "", read = "0s a@A read"
  for key in 0..large_read {
    writes += "0s a@A write k{key}=x\n"
    read += " k{key}"
  }

  plan = Plan { ..quiet, layout: Layout { regions: 1, shards: 2 } }
  :read(last) =
    rows_of(scripted(writes + read, plan))[large_read].step.answer else panic("it's a read")
  expect last.reading.records.count(record => record.version is not none) == large_read
}

// The rest draw scripts and faults, and check each row against the script and a plain list of
// dependencies.

// The file, and for each of its lines, the region that its client is in afterwards.
data Drawn { file: Text = "", regions: List<Region> = [] }

// Few records and values, and many steps at the same time, so that the clients get in each other's
// way.
fn draw_script(regions: Int, moves: Bool, edit rng: random.Rng) -> Drawn {
  var drawn = Drawn {}, ms = 0, by_client = List.filled_by(6, client => client % regions)
  while ms <= 1000 {
    client = rng.below(6)
    who = "c{client}@{region_name(by_client[client])}"
    var keys: List<Text> = ["k0", "k1", "k2", "k3"]
    rng.shuffle(edit keys)
    read = "{who} read {keys.first_items(rng.between(1, 4)).join(" ")}"
    step = match rng.below(if moves and regions > 1 { 12 } else { 10 }) {
      0 => "kept {keys[0]}"
      1 if ms < 1000 => "{read} until {min(ms + rng.between(1, 300), 1000)}ms"
      2..=5 => read
      10 | 11 => {
        by_client[client] = (by_client[client] + rng.between(1, regions - 1)) % regions
        "{who} move {region_name(by_client[client])}"
      }
      else => "{who} write {keys[0]}=v{rng.below(2)}"
    }

    drawn.file += "{ms}ms {step}\n"
    drawn.regions.push(by_client[client])
    if rng.chance(0.4) { ms += rng.below(10) * 5 }
  }

  drawn
}

// Writes are known by their steps.
data Model {
  plan: Plan,
  script: Script,
  regions: List<Region>,
  finished: Map<StepId, Duration> = Map(),
  ready: Map<StepId, Duration> = Map(),    // when the step's client finished the one before it
  past: Map<StepId, Set<StepId>> = Map(),  // all that the step's client had seen before it
  versions: Map<StepId, Version> = Map(),
  reads: Map<StepId, Read> = Map(),
}

fn step_of(version: Version) -> StepId {
  version.value.cut('/').1?.parse_digits(10) else panic("the value has no step")
}

fn Model.past_of(self, id: StepId) -> Set<StepId> { @past.get(id) else Set() }

fn Model.check(edit self, run: Simulation, row: FinishedStep) {
  step = @script.steps[row.id]
  expect not @finished.has(row.id) and row.time == step.time and run.now >= step.time
  @finished[row.id] = run.now
  match (step.action, row.answer) {
    (:kept(key), :kept(listed, _)) => expect listed == key and run.now == step.time
    (:write(client, key, _), :wrote(_, version)) => {
      expect version.key == key and step_of(version) == row.id
      expect version.region == @regions[row.id]
      @move_on(client, row.id, [version])
    }
    (:read(client, keys, until), :read(read)) => {
      expect read.reading.records.map(record => record.key).sorted() == keys.sorted()
      expect run.now > (until else step.time) and read.region == @regions[row.id]
      if read.began_again {
        expect until is not none and @runner_crashed(keys[0], read, row, run)
      }

      @reads[row.id] = read
      @check_withheld(run, read, keys)
      @check_nothing_went_back(row.id, read.reading.records)
      @move_on(client, row.id, read.reading.records.filter_map(record => record.version))
    }
    (:move(client, from, _), :moved(_, left, reached)) => {
      expect left == from and reached == @regions[row.id]
      for id in @past_of(row.id) { expect @has_arrived(run, reached, @versions[id]) }
      @move_on(client, row.id, [])
    }
    else => panic("the row is for another kind of step")
  }
}

// Checks that the step finished in its client's order, and passes its past on to the next.
fn Model.move_on(edit self, client: Size, id: StepId, seen: [Version]) {
  steps = @script.clients[client].steps
  expect steps.all(other => @finished.has(other) == (other <= id))

  var past = @past_of(id)
  for version in seen {
    @versions[step_of(version)] = version
    past.add(step_of(version))
    past.add_all(@past_of(step_of(version)))
  }

  if steps.first_where(other => other > id) is some(next) {
    @past[next] = past
    @ready[next] = @finished[id]
  }
}

fn Model.check_nothing_went_back(self, id: StepId, records: [Record]) {
  for earlier in @past_of(id) {
    seen = @versions[earlier]
    record = records.first_where(record => record.key == seen.key) else continue
    expect record.version is some(found) and not seen.is_newer_than(found)
  }
}

// Whether the write was made in the region, or has really arrived there.
fn Model.has_arrived(self, run: Simulation, region: Region, write: Version) -> Bool {
  home = run.audited.cluster.shards[@plan.layout.home_of(write.key, region)]
  write.region == region or write.time <= home.inbox.heard[write.region]
}

fn Model.runner_crashed(self, first: Key, read: Read, row: FinishedStep, run: Simulation) -> Bool {
  @plan.outages.any(outage => {
    outage.fault == :crash(@plan.layout.home_of(first, read.region))
      and row.time < outage.start
      and outage.end <= run.now
  })
}

fn Model.check_withheld(self, run: Simulation, read: Read, keys: [Key]) {
  newest = keys.filter_map(key => {
    run.audited.cluster.shards[@plan.layout.home_of(key, read.region)].store.versions_of(key).last()
  })

  var choices = List<Dependency>()
  for effect in newest {
    for id in @past_of(step_of(effect)) {
      cause = @versions[id]
      is_reflected =
        newest.any(stored => stored.key == cause.key and not cause.is_newer_than(stored))
      if keys.has(cause.key) and not is_reflected { choices.push(Dependency { effect, cause }) }
    }
  }

  chosen = choices.min_by(choice => {
    (choice.effect.key, choice.cause.key, -choice.cause.time, -choice.cause.region)
  })

  expect read.withheld
    == chosen.map(choice => Withheld { write: choice.effect, cause: choice.cause })

  // Whatever the rule for choosing, the row must not blame a write that the region has.
  blamed = read.withheld?.cause else return
  expect not @has_arrived(run, read.region, blamed)
}

fn check_drawn_script(
  seed: Int,
  layout: Layout,
  conditions: Conditions,
  outages: List<Outage>,
  moves: Bool,
) -> Model {
  var rng = random.stream(seed, 3)
  drawn = draw_script(layout.regions, moves, edit rng)
  script = parse_script(drawn.file, layout, 1s)
  plan = Plan {
    seed,
    layout,
    clients: :scripted(script),
    conditions,
    outages,
    duration: 1s,
    heartbeat: 10ms,
    status_interval: 5ms,
  }

  var run = Simulation.new(plan)
  var model = Model { plan, script, regions: drawn.regions }
  loop {
    entry = run.next_entry()
    if entry is :settled { break }
    if entry is :step(row) { model.check(run, row) }

    for id, client in run.audited.cluster.clients {
      started = script.clients[id].steps[..client.serial]
      expect started.all(step => script.steps[step].time <= run.now)
    }
  }

  expect model.finished.size == script.steps.size
  expect run.totals.writes == script.steps.count(step => step.action is :write(_, _, _))
  expect run.totals.reads == model.reads.size
  model
}

type Few = Int where 1 <= it <= 3

test "every step runs once, in order, on time and in its region, whatever the faults" (
  seed: Int,
  regions: Few,
  shards: Few,
  loss: Percent,
  repeats: Percent,
  skew_ms: u16,
  moves: Bool,
) {
  var rng = random.new(seed)
  layout = Layout { regions, shards }
  conditions = Conditions { delay: 40ms, skew: Int(skew_ms) * 1ms, loss, repeats }
  _ = check_drawn_script(seed, layout, conditions, random_outages(6, layout, 1s, edit rng), moves)
}

fn Model.start_of(self, id: StepId) -> Duration {
  max(@script.steps[id].time, @ready.get(id) else 0s)
}

// Compares a read with the writes of its own region, by simulated time and not by any timestamp.
fn Model.check_timely(self, id: StepId, read: Read) {
  for record in read.reading.records {
    for step, write in @versions {
      if write.key != record.key or write.region != read.region { continue }
      if @start_of(step) > @start_of(id) + @plan.heartbeat * 2 { expect record.version != write }
      if @finished[step] + @plan.heartbeat * 3 < @start_of(id) {
        expect record.version is some(found) and not write.is_newer_than(found)
      }
    }
  }
}

test "a healthy region's reads show its earlier writes and no later ones, whoever holds a read" (
  seed: Int,
  regions: Few,
  shards: Few,
  repeats: Percent,
  skew_ms: u16,
  moves: Bool,
) {
  var rng = random.new(seed)
  layout = Layout { regions, shards }
  conditions = Conditions { delay: 40ms, skew: Int(skew_ms) * 1ms, loss: 0, repeats }

  // Region A may be cut off, and the others may crash.
  outages = random_outages(rng.below(4), layout, 1s, edit rng)
    .filter(outage => outage.fault is not :crash(place) or place.region != 0)
  model = check_drawn_script(seed, layout, conditions, outages, moves)
  for id, read in model.reads {
    if read.region == 0 { model.check_timely(id, read) }
  }
}

// Drawn outages seldom make a read withhold anything, so these are chosen to.
test "a row names a write's true cause, through the other regions' writes too" {
  layout = Layout { regions: 3, shards: 4 }
  conditions = Conditions { delay: 10ms, skew: 20ms, loss: 10, repeats: 10 }
  cuts = parse_cut("A:C1@0s..1s", layout)
    + parse_cut("A:C2@0s..1s", layout)
    + parse_cut("B:C1@200ms..1s", layout)

  // A client that moves to C mostly waits out the cuts, so fewer reads meet them in each script.
  (moves, scripts) = each((false, 20), (true, 40))
  var withheld = List<Withheld>()
  for seed in 0..scripts {
    reads = check_drawn_script(seed, layout, conditions, cuts, moves).reads
    withheld += reads.filter_map((_, read) => read.withheld)
  }

  expect withheld.size >= 20
  expect withheld.any(named => named.cause is some(cause) and cause.region != named.write.region)
}
