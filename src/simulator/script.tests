const three_by_two = Layout { regions: 3, shards: 2 }

fn parsed(file: [u8]) -> Script { parse_script(file, three_by_two, 4s) }

test "each step has its time, and belongs to its client" {
  script = parsed("0s ann@A write k0=x\n1.5s bob@c read k999999999 k07\n4s ann@a write k1=x")
  expect script.steps == [
    Step { time: 0s, action: :write(0, 0, "x") },
    Step { time: 1500ms, action: :read(1, [999_999_999, 7], none) },
    Step { time: 4s, action: :write(0, 1, "x") },
  ]

  expect script.clients == [
    Actor { name: "ann", first_region: 0, last_region: 0, steps: [0, 2] },
    Actor { name: "bob", first_region: 2, last_region: 2, steps: [1] },
  ]
}

test "a read may be held up to the duration, and past the next step's time" {
  expect parsed("1s ann@A read k1 k0 until 4s\n2s ann@A read k0").steps.map(step => step.action)
    == [:read(0, [1, 0], 4s), :read(0, [0], none)]
}

test "a client may move first of all, and again, and back" {
  script = parsed("0s ann@B move c\n1s ann@C move B\n1s ann@b move A\n2s ann@A read k0")
  expect script.steps.map(step => step.action)
    == [:move(0, 1, 2), :move(0, 2, 1), :move(0, 1, 0), :read(0, [0], none)]
  expect script.clients
    == [Actor { name: "ann", first_region: 1, last_region: 0, steps: [0, 1, 2, 3] }]
}

test "kept has no client, though a client may have that name" {
  script = parsed("1s kept k3\n1s kept@B read k3")
  expect script.steps.map(step => step.action) == [:kept(3), :read(0, [3], none)]
  expect script.clients == [Actor { name: "kept", first_region: 1, last_region: 1, steps: [1] }]
}

test "blank lines, comments and extra spaces change nothing" {
  file = each(
    "\n  \n# 1s bob@B read k0\n  #\n1s ann@A read k0\n\n",
    "  1s   ann@A\tread k0 ",
    "\u{feff}1s ann@A read k0\r\n\r\n",
  )

  expect parsed(file).steps == [Step { time: 1s, action: :read(0, [0], none) }]
}

test "a script may have no steps" { expect parsed(each("", "\n", "# nothing")).steps.is_empty() }

test "CR alone doesn't end a line, so it doesn't end a comment" {
  expect parsed("# Ann reads.\r1s ann@A read k0\r").steps.is_empty()
}

test "bytes that aren't UTF-8 are only wrong in a step" {
  expect parsed(concat(["# caf", [0xe9], "\n1s ann@A read k0"])).steps.size == 1
  expect parsed(concat(["\n1s ann@A write k0=caf", [0xe9]])) fails WrongLine {
    number: 2,
    problem: :bad_value,
  }
}

table Mistake      | line: Str                            | problem: Problem {
  only_a_time      | "2s"                                 | :no_such_form
  no_verb          | "2s ann@A"                           | :no_such_form
  capital_verb     | "2s ann@A READ k0"                   | :no_such_form
  two_writes       | "2s ann@A write k0=x k1=y"           | :no_such_form
  spaced_write     | "2s ann@A write k0 = x"              | :no_such_form
  kept_nothing     | "2s kept"                            | :no_such_form
  kept_twice       | "2s kept k0 k1"                      | :no_such_form
  kept_by_client   | "2s ann@A kept k0"                   | :no_such_form
  no_time          | "ann@A read k0"                      | :bad_time
  no_unit          | "2 ann@A read k0"                    | :bad_time
  negative_time    | "-2s ann@A read k0"                  | :bad_time
  too_early        | "999ms bob@B read k0"                | :out_of_order
  too_late         | "4000001us ann@A read k0"            | :past_duration
  no_region        | "2s ann read k0"                     | :bad_client
  no_name          | "2s @A read k0"                      | :bad_client
  odd_name         | "2s a_n@A read k0"                   | :bad_client
  unknown_region   | "2s dee@D read k0"                   | :no_such_region
  shard_for_region | "2s ann@A0 read k0"                  | :no_such_region
  moved            | "2s ann@B write k0=x"                | :changed_region
  moves_from_afar  | "2s ann@B move C"                    | :changed_region
  moves_in_place   | "2s ann@A move a"                    | :already_there
  starts_in_place  | "2s bob@B move B"                    | :already_there
  moves_off_map    | "2s ann@A move D"                    | :no_such_region
  moves_to_shard   | "2s ann@A move B0"                   | :no_such_region
  moves_nowhere    | "2s ann@A move"                      | :no_such_form
  moves_twice      | "2s ann@A move B C"                  | :no_such_form
  held_move        | "2s ann@A move B until 3s"           | :no_such_form
  no_digits        | "2s ann@A read k"                    | :bad_record
  ten_digits       | "2s ann@A read k0000000001"          | :bad_record
  signed_record    | "2s ann@A read k+1"                  | :bad_record
  capital_record   | "2s ann@A write K0=x"                | :bad_record
  trailing_comment | "2s ann@A read k0 # why"             | :bad_record
  kept_no_record   | "2s kept 0"                          | :bad_record
  no_value         | "2s ann@A write k0"                  | :bad_value
  empty_value      | "2s ann@A write k0="                 | :bad_value
  dash_value       | "2s ann@A write k0=-"                | :bad_value
  marked_value     | "2s ann@A write k0=x#1"              | :bad_value
  accented_value   | "2s ann@A write k0=é"                | :bad_value
  bare_until       | "2s ann@A read k0 until"             | :bad_record
  until_first      | "2s ann@A read until 3s k0"          | :bad_record
  until_twice      | "2s ann@A read k0 until 3s until 4s" | :bad_record
  until_no_time    | "2s ann@A read k0 until k1"          | :bad_time
  until_now        | "2s ann@A read k0 until 2000ms"      | :early_until
  until_earlier    | "2s ann@A read k0 until 1s"          | :early_until
  until_too_late   | "2s ann@A read k0 until 4001ms"      | :past_duration
  held_write       | "2s ann@A write k0=x until 3s"       | :no_such_form
  holds_nothing    | "2s ann@A read until 3s"             | :no_records
  reads_nothing    | "2s ann@A read"                      | :no_records
  reads_twice      | "2s ann@A read k7 k1 k07"            | :repeated_record
}

test "the first wrong line is refused, counting those that are skipped" {
  mistake = each(Mistake.all)
  expect parsed("# Ann is in A.\n1s ann@A read k0\n\n{mistake.line}\nalso wrong") fails WrongLine {
    number: 4,
    problem: mistake.problem,
  }
}

test "any file is either read or refused" (file: List<u8>) {
  _ = parsed(file) catch wrong {
    expect 1 <= wrong.number <= file.count(byte => byte == '\n') + 1
  }
}
