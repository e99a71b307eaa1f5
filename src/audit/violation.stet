// The ways that a run can break the rules. None should ever happen.
pub table Violation    | description: LogLine {
  missed_cause         | "a read showed an effect without its cause"
  went_back            | "a read missed a write that its client had made or seen"
  wrong_records        | "a reply didn't match its request"
  wrong_region         | "a client was served by a region that it wasn't in"
  invented_write       | "a read showed a write that nobody made"
  applied_twice        | "a write was applied twice"
  stamped_before_cause | "a write was stamped before one that it depended on"
  line_moved_back      | "a stable line moved backward"
  line_passed_update   | "a stable line passed an undelivered update"
  shown_above_line     | "a read showed a remote write above the stable line"
  dropped_too_soon     | "an open read was refused its version"
  answered_on_hold     | "a held read was answered before its time"
  changed_snapshot     | "a held read took another snapshot, though its shard hadn't crashed"
  never_settled        | "the regions didn't come to agree after the faults stopped"
}
