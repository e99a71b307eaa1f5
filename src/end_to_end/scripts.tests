// Reading a script, running its steps and printing their rows. Held reads, moves and withheld
// writes have their own files.
import server/scenarios { CommandResult, run_command, write_file }
import /src/main { expect_brief, expect_refusal, expect_script, run_script, with_tool }

test "a script that can't be read is refused" with scenarios {
  with_tool(() => {
    expect_refusal(run_command("--script missing.txt"), "no such file")
    write_file("folder/steps.txt", "")
    expect_refusal(run_command("--script folder"), "folder")
  })
}

test "a script's first wrong line is named, with what's wrong" with scenarios {
  with_tool(() => {
    steps = """
      # There are only three regions.
      1s ann@A write k0=x

      2s dee@D read k0
      1s ann@A read k0 k0
      """

    expect_refusal(run_script("", steps), "line 4: there's no such region")
  })
}

test "a script may have a byte-order mark, CR LF, tabs and padded records" with scenarios {
  expect_brief(
    "--duration 5s",
    "\u{feff}# Saved with a mark and CR LF.\r\n"
      + "0s\tann@a\twrite k07=old\r\n"
      + "\r\n"
      + "  1s bob@B read k7 until 4s\r\n"
      + "1s bob@B read k007 until 2s\r\n"
      + "1s Bob@C read k7\r\n"
      + "2.5s ann@A write k7=new\r",
    """
        0.000s  write  A by ann: k7=old
        1.000s  read   B by bob: k7=old
        1.000s  read   B by bob: k7=new
        1.000s  read   C by Bob: k7=old
        2.500s  write  A by ann: k7=new
      """,
  )
}

// The rows, with and without --brief.

test "a script's rows come among the others, and the summary counts them" with scenarios {
  with_tool(() => {
    result = run_script(
      "--regions 2 --shards 2 --duration 1s --crash A1@0s..200ms",
      "100ms ann@A write k1=photo\n600ms bob@B read k1 k0\n",
    )

    rows = """
        0.000s  fault  A1 crashes
        0.200s  repair A1 restarts
        0.201s  write  A by ann: k1=photo
        0.500s  line   A at 0.420s, 0.134s behind, held by A0, waiting on B
        0.500s  line   B at 0.445s, 0.110s behind, held by B0, waiting on A
        0.625s  read   B at 0.555s by bob: k0=- k1=photo
        1.000s  calm   the clients start nothing new, and no more messages are lost
        1.000s  line   A at 0.910s, 0.144s behind, held by A0, waiting on B
        1.000s  line   B at 0.965s, 0.090s behind, held by B0, waiting on A
        1.050s  done   every region shows the same records, and has dropped its old versions

      1 write and 1 read. Of 1,169 messages, 151 lost and 23 repeated.
      No read showed an effect without its cause. With no line, 0 would have.
      No line moved backward or passed an undelivered update.
      """

    expect result == CommandResult { exit_code: 0, stdout: "{rows}\n" }
  })
}

test "every kind of step has its row when it finishes" with scenarios {
  expect_script(
    "--regions 2 --shards 2 --duration 3s --every 1800ms "
      + "--cut A:B0@0s..2s --crash B1@300ms..400ms",
    """
      100ms ann@A write k0=private
      100ms ann@A write k1=photo
      100ms bob@B read k1 k0 until 1500ms
      1s ann@A move B
      1s ann@B read k0 k1
      1.2s kept k1
      """,
    """
        0.000s  fault  B0 stops hearing from A
        0.101s  write  A by ann: k0=private
        0.103s  write  A by ann: k1=photo
        0.300s  fault  B1 crashes
        0.400s  repair B1 restarts
        1.200s  kept   k1: A=photo B=photo
        1.504s  read   B at 0.000s by bob: k0=- k1=-  (withholds k1=photo, whose cause k0=private hasn't arrived)  (began again)
        1.800s  line   A at 1.704s, 0.170s behind, held by A0, waiting on B
        1.800s  line   B at 0.000s, 1.874s behind, held by B0, waiting on A
        2.000s  repair B0 hears from A again
        2.022s  move   A to B by ann
        2.027s  read   B at 1.994s by ann: k0=private k1=photo
        3.000s  calm   the clients start nothing new, and no more messages are lost
        3.050s  done   every region shows the same records, and has dropped its old versions

      2 writes and 2 reads. Of 3,604 messages, 703 lost and 87 repeated.
      No read showed an effect without its cause. With no line, 1 would have.
      No line moved backward or passed an undelivered update.
      """,
  )
}

test "--brief prints only the steps' rows, in the file's order and at its times" with scenarios {
  expect_brief(
    "--crash A1@0s..1s --duration 1s",
    """
      100ms ann@A write k1=late
      200ms al@A write k0=prompt
      200ms al@A read k0
      """,
    """
        0.100s  write  A by ann: k1=late
        0.200s  write  A by al: k0=prompt
        0.200s  read   A by al: k0=prompt
      """,
  )
}

test "--brief prints nothing for a script with no steps" with scenarios {
  with_tool(() => {
    expect run_script("--brief --duration 100ms", "# none") == CommandResult { exit_code: 0 }
  })
}

// Reads and writes.

test "a client waits for a crashed shard, while its neighbor carries on" with scenarios {
  expect_brief(
    "--crash A1@0s..4s",
    """
      1s ann@A write k1=first
      1s ann@A write k0=second
      2s al@A read k0
      2s al@A write k2=mine
      2s al@A read k0 k2
      3s kept k0
      4s ann@A read k0 k1
      """,
    """
        1.000s  write  A by ann: k1=first
        1.000s  write  A by ann: k0=second
        2.000s  read   A by al: k0=-
        2.000s  write  A by al: k2=mine
        2.000s  read   A by al: k0=- k2=mine
        3.000s  kept   k0: A=- B=- C=-
        4.000s  read   A by ann: k0=second k1=first
      """,
  )
}

test "regions that wrote apart come to agree, and a value may repeat" with scenarios {
  expect_brief(
    "--regions 2 --shards 2 --duration 5s --cut A:B@0s..3s --cut B:A@0s..3s",
    """
      500ms ann@A write k0=tea
      500ms ann@A write k999999999=on
      500ms ann@A write k999999999=off
      500ms ann@A write k999999999=on
      1.5s bob@B write k0=coffee
      2.5s ann@A read k0 k999999999
      2.5s bob@B read k0 k999999999
      2.5s kept k0
      4s ann@A read k0 k999999999
      4s bob@B read k0 k999999999
      4s kept k999999999
      """,
    """
        0.500s  write  A by ann: k0=tea
        0.500s  write  A by ann: k999999999=on
        0.500s  write  A by ann: k999999999=off
        0.500s  write  A by ann: k999999999=on
        1.500s  write  B by bob: k0=coffee
        2.500s  read   A by ann: k0=tea k999999999=on
        2.500s  read   B by bob: k0=coffee k999999999=-
        2.500s  kept   k0: A=tea B=coffee
        4.000s  read   A by ann: k0=coffee k999999999=on
        4.000s  read   B by bob: k0=coffee k999999999=on
        4.000s  kept   k999999999: A=on B=on
      """,
  )
}

// Kept versions.

test "kept lists hidden versions too, oldest first, even on a shard that's down" with scenarios {
  expect_brief(
    "--shards 2 --duration 2s --cut C:B@0s..2s --crash B0@1500ms..2s",
    """
      100ms bob@B write k0=one
      500ms ann@A write k0=two
      900ms ann@A write k0=three
      1.8s kept k0
      1.8s kept k1
      """,
    """
        0.100s  write  B by bob: k0=one
        0.500s  write  A by ann: k0=two
        0.900s  write  A by ann: k0=three
        1.800s  kept   k0: A=three B=one,two,three C=three
        1.800s  kept   k1: A=- B=- C=-
      """,
  )
}

test "kept is printed at its time, and isn't counted as a read" with scenarios {
  with_tool(() => {
    output = run_script("--duration 1s", "1s ann@A write k0=x\n1s kept k0").stdout
    expect output.contains("\n  1.000s  kept   k0: A=- B=- C=-\n")
    expect output.contains("\n1 write and 0 reads. ")
  })
}
