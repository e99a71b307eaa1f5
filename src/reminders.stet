// Which records garbage collection has to visit, and at which horizon. It takes no time over those
// that are still waiting, however many an outage leaves.
import ./versions { Key, Snapshot }

data Reminder { key: Key, due: Snapshot }

// The two parts of a horizon move separately, so a reminder waits for one and then for the other.
pub type Reminders {
  awaiting_local: Heap<Reminder> = Heap(),
  awaiting_line: Heap<Reminder> = Heap(),
}

pub fn Reminders.new() -> Reminders { Reminders {} }

pub fn Reminders.add(edit self, key: Key, due: Snapshot) {
  @awaiting_local.push(Reminder { key, due }, by_local)
}

// Removes a reminder whose snapshot the horizon includes. The horizon must never move backward.
pub fn Reminders.pop_due(edit self, horizon: Snapshot) -> Key? {
  while @awaiting_local.peek() is some(next) and next.due.local <= horizon.local {
    @awaiting_line.push(next, by_line)
    @awaiting_local.pop(by_local)
  }

  next = try @awaiting_line.peek()
  if next.due.line > horizon.line { return none }
  @awaiting_line.pop(by_line)?.key
}

fn by_local(a: Reminder, b: Reminder) -> Bool { a.due.local < b.due.local }

fn by_line(a: Reminder, b: Reminder) -> Bool { a.due.line < b.due.line }
