// A scenario that someone wrote by hand, with one step on each line.
import time
import /src/layout { Layout }
import /src/messages { ClientId, Keys }
import /src/versions { Key, Region, Version }
import ./names { region_named }

// A step's position in the file, not counting the lines that are skipped.
pub type StepId = Size

pub data Step { time: Duration, action: Action }

pub type Action =
  | write(ClientId, Key, value: Text)
  | read(ClientId, Keys, until: Duration?)
  | move(ClientId, from: Region, to: Region)
  | kept(Key)

// A client of the script, with its steps in order.
pub data Actor { name: Text, first_region: Region, last_region: Region, steps: List<StepId> = [] }

pub type Script {
  pub readonly steps: List<Step> = [],
  pub readonly clients: List<Actor> = [],
  by_name: Map<Text, ClientId> = Map(),
}

pub table Problem | message: LogLine {
  no_such_form    | "expected a time, and then a step like ann@A write k0=x, ann@A read k0 k1, ann@A move B or kept k0"
  bad_time        | "expected a time, such as 100ms or 1.5s"
  bad_client      | "expected a name of letters and digits, an @ and a region, as in ann@A"
  bad_record      | "expected a record, which is k and up to nine digits"
  bad_value       | "expected = and a value of letters and digits after the record"
  out_of_order    | "its time is before the previous step's"
  past_duration   | "it has a time that's past --duration"
  early_until     | "until isn't later than its time"
  no_such_region  | "there's no such region"
  changed_region  | "the earlier lines left its client in another region"
  already_there   | "it moves its client to the region that it's already in"
  no_records      | "it reads no record"
  repeated_record | "it reads a record twice"
}

// Lines are counted from 1.
pub data WrongLine { number: Int, problem: Problem }

// The file is taken as bytes, since a comment may hold anything.
pub fn parse_script(file: [u8], layout: Layout, duration: Duration) -> Script {
  var script = Script {}
  for index, line in (file.strip_prefix("\u{feff}") else file).split('\n').list() {
    text = line.utf8_lossy()
    if text.is_blank() or text.trim_start().starts_with("#") { continue }
    script.add_step(text.words().list(), layout, duration) catch problem {
      fail WrongLine { number: index + 1, problem }
    }
  }

  script
}

// The client's next step, once it has started this many.
pub fn Script.next_step(self, client: ClientId, started: Size) -> StepId? {
  try @clients[client].steps.get(started)
}

// The steps that belong to no client, each with its time.
pub fn Script.kept_steps(self) -> List<(StepId, Duration)> {
  var found = List<(StepId, Duration)>()
  for id, step in @steps {
    if step.action is :kept(_) { found.push((id, step.time)) }
  }

  found
}

// The audit tells writes apart by their values, and a script's may repeat. So each is stored with
// its step's number, after a mark that no script's value and no drawn one can have.
pub fn stored_value(value: Str, step: StepId) -> Text { "{value}/{step}" }

// The value to print, which is without any step's number.
pub fn plain_value(version: Version) -> Str { version.value.cut('/').0 }

fn Script.add_step(edit self, words: [Str], layout: Layout, duration: Duration) {
  at = parse_time(words[0], duration)
  if @steps.last() is some(previous) and at < previous.time { fail Problem.out_of_order }

  action: Action = match words[1..] {
    [who, "write", assignment] => {
      (record, value) = assignment.cut('=')
      key = parse_record(record)
      if value is not some(word) or not is_word(word) { fail Problem.bad_value }
      :write(@assign_next_step(who, layout), key, word)
    }
    [who, "read", .., "until", end] => {
      until = parse_time(end, duration)
      if until <= at { fail Problem.early_until }
      :read(@assign_next_step(who, layout), parse_records(words[3..words.size - 2]), until)
    }
    [who, "read", ..] => :read(@assign_next_step(who, layout), parse_records(words[3..]), none)
    [who, "move", place] => @move(@assign_next_step(who, layout), parse_region(place, layout))
    ["kept", record] => :kept(parse_record(record))
    else => fail Problem.no_such_form
  }

  @steps.push(Step { time: at, action })
}

// Gives the step that's being read to a client such as "ann@A", who may be new.
fn Script.assign_next_step(edit self, who: Str, layout: Layout) -> ClientId {
  (name, some(place)) = who.cut('@') else fail Problem.bad_client
  if not is_word(name) { fail Problem.bad_client }
  region = parse_region(place, layout)

  id = @by_name.get_or_insert(name, @clients.size)
  if id == @clients.size {
    @clients.push(Actor { name, first_region: region, last_region: region })
  }

  if @clients[id].last_region != region { fail Problem.changed_region }
  @clients[id].steps.push(@steps.size)
  id
}

fn Script.move(edit self, client: ClientId, to: Region) -> Action {
  from = replace(edit @clients[client].last_region, to)
  if from == to { fail Problem.already_there }
  :move(client, from, to)
}

fn parse_region(word: Str, layout: Layout) -> Region {
  region_named(word, layout) else fail Problem.no_such_region
}

fn parse_time(word: Str, duration: Duration) -> Duration {
  at = time.parse_duration(word) else fail Problem.bad_time
  if at < 0s { fail Problem.bad_time }
  if at > duration { fail Problem.past_duration }
  at
}

fn parse_records(words: [Str]) -> Keys {
  keys = words.map(word => parse_record(word))
  if keys.is_empty() { fail Problem.no_records }
  if Set.of(keys).size < keys.size { fail Problem.repeated_record }
  keys
}

fn parse_record(word: Str) -> Key {
  digits = word.strip_prefix("k") else fail Problem.bad_record
  if digits.size > 9 { fail Problem.bad_record }
  digits.parse_digits(10) else fail Problem.bad_record
}

fn is_word(text: Str) -> Bool {
  not text.is_empty() and text.bytes.all(byte => byte.is_letter() or byte.is_digit())
}
