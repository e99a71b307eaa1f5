// The rows for lines: who's blamed for holding one back, and how far behind it is.
import server/scenarios { run_command }
import /src/main { expect_output, with_tool }

// Blame for a crash.

test "a chosen crash holds every region back, and replaces the random outages" with scenarios {
  with_tool(() => {
    lines = run_command("--duration 1s --crash B1@100ms..900ms --reads off").stdout
      .lines()
      .map(line => "{line}")
    expect lines[0] == "  0.100s  fault  B1 crashes"
    expect lines[1].ends_with("held by A1, waiting on B")
    expect lines[2].ends_with("held by B1, which is down")
    expect lines[3].ends_with("held by C1, waiting on B")
    expect lines[4] == "  0.900s  repair B1 restarts"
    expect lines.count(line => line.contains("fault ")) == 1
  })
}

test "a crash is blamed on the crashed shard's region" with scenarios {
  expect_output(
    "--seed 6 --crash A2@1s..4s --every 1500ms --reads off",
    """
        1.000s  fault  A2 crashes
        1.500s  line   A at 0.964s, 0.620s behind, held by A2, which is down
        1.500s  line   B at 1.043s, 0.540s behind, held by B2, waiting on A
        1.500s  line   C at 1.043s, 0.540s behind, held by C2, waiting on A
        3.000s  line   A at 0.964s, 2.120s behind, held by A2, which is down
        3.000s  line   B at 1.043s, 2.040s behind, held by B2, waiting on A
        3.000s  line   C at 1.043s, 2.040s behind, held by C2, waiting on A
        4.000s  repair A2 restarts
        4.000s  calm   the clients start nothing new, and no more messages are lost
        4.150s  done   every region shows the same records, and has dropped its old versions

      368 writes and 316 reads. Of 37,959 messages, 5,927 lost and 714 repeated.
      No read showed an effect without its cause. With no line, 2 would have.
      No line moved backward or passed an undelivered update.
      """,
  )
}

test "a crash is blamed rightly through heavy loss and repeats" with scenarios {
  expect_output(
    "--seed 4 --regions 4 --crash A1@1s..4s --loss 30 --repeats 60 --every 1500ms --reads off",
    """
        1.000s  fault  A1 crashes
        1.500s  line   A at 0.980s, 0.609s behind, held by A1, which is down
        1.500s  line   B at 1.038s, 0.550s behind, held by B1, waiting on A
        1.500s  line   C at 1.038s, 0.550s behind, held by C1, waiting on A
        1.500s  line   D at 1.038s, 0.550s behind, held by D1, waiting on A
        3.000s  line   A at 0.980s, 2.109s behind, held by A1, which is down
        3.000s  line   B at 1.038s, 2.050s behind, held by B1, waiting on A
        3.000s  line   C at 1.038s, 2.050s behind, held by C1, waiting on A
        3.000s  line   D at 1.038s, 2.050s behind, held by D1, waiting on A
        4.000s  repair A1 restarts
        4.000s  calm   the clients start nothing new, and no more messages are lost
        4.200s  done   every region shows the same records, and has dropped its old versions

      336 writes and 332 reads. Of 113,021 messages, 34,775 lost and 42,104 repeated.
      No read showed an effect without its cause. With no line, 1 would have.
      No line moved backward or passed an undelivered update.
      """,
  )
}

test "a crash at the start is blamed on the crashed shard's region" with scenarios {
  expect_output(
    "--crash B1@0s..4s --every 1500ms --reads off",
    """
        0.000s  fault  B1 crashes
        1.500s  line   A at 0.000s, 1.552s behind, held by A1, waiting on B
        1.500s  line   B at 0.000s, 1.552s behind, held by B1, which is down
        1.500s  line   C at 0.000s, 1.552s behind, held by C1, waiting on B
        3.000s  line   A at 0.000s, 3.052s behind, held by A1, waiting on B
        3.000s  line   B at 0.000s, 3.052s behind, held by B1, which is down
        3.000s  line   C at 0.000s, 3.052s behind, held by C1, waiting on B
        4.000s  repair B1 restarts
        4.000s  calm   the clients start nothing new, and no more messages are lost
        4.200s  done   every region shows the same records, and has dropped its old versions

      298 writes and 303 reads. Of 36,416 messages, 5,794 lost and 736 repeated.
      No read showed an effect without its cause. With no line, 1 would have.
      No line moved backward or passed an undelivered update.
      """,
  )
}

test "of two regions that were never heard from, the last is named" with scenarios {
  expect_output(
    "--regions 4 --crash A1@0s..4s --crash B1@0s..4s --every 1500ms --reads off",
    """
        0.000s  fault  A1 crashes
        0.000s  fault  B1 crashes
        1.500s  line   A at 0.000s, 1.585s behind, held by A1, which is down
        1.500s  line   B at 0.000s, 1.585s behind, held by B1, which is down
        1.500s  line   C at 0.000s, 1.585s behind, held by C1, waiting on B
        1.500s  line   D at 0.000s, 1.585s behind, held by D1, waiting on B
        3.000s  line   A at 0.000s, 3.084s behind, held by A1, which is down
        3.000s  line   B at 0.000s, 3.084s behind, held by B1, which is down
        3.000s  line   C at 0.000s, 3.084s behind, held by C1, waiting on B
        3.000s  line   D at 0.000s, 3.084s behind, held by D1, waiting on B
        4.000s  repair A1 restarts
        4.000s  repair B1 restarts
        4.000s  calm   the clients start nothing new, and no more messages are lost
        4.200s  done   every region shows the same records, and has dropped its old versions

      290 writes and 314 reads. Of 57,670 messages, 10,479 lost and 1,121 repeated.
      No read showed an effect without its cause. With no line, 2 would have.
      No line moved backward or passed an undelivered update.
      """,
  )
}

test "a region that has just restarted has reported no progress" with scenarios {
  expect_output(
    "--crash B@1s..2s --duration 2s --every 2s --reads off",
    """
        1.000s  fault  B0 crashes
        1.000s  fault  B1 crashes
        1.000s  fault  B2 crashes
        1.000s  fault  B3 crashes
        2.000s  repair B0 restarts
        2.000s  repair B1 restarts
        2.000s  repair B2 restarts
        2.000s  repair B3 restarts
        2.000s  line   A at 1.079s, 0.958s behind, held by A0, waiting on B
        2.000s  line   B at 0.919s, 1.118s behind, held by B0, which has reported no progress
        2.000s  line   C at 1.069s, 0.968s behind, held by C3, waiting on B
        2.000s  calm   the clients start nothing new, and no more messages are lost
        2.200s  done   every region shows the same records, and has dropped its old versions

      178 writes and 202 reads. Of 17,742 messages, 2,540 lost and 323 repeated.
      No read showed an effect without its cause. With no line, 2 would have.
      No line moved backward or passed an undelivered update.
      """,
  )
}

// Blame for a cut.

test "a cut link is blamed on its sender" with scenarios {
  expect_output(
    "--seed 13 --cut A:C1@1s..4s --every 1500ms --reads off",
    """
        1.000s  fault  C1 stops hearing from A
        1.500s  line   A at 1.458s, 0.129s behind, held by A3, waiting on B
        1.500s  line   B at 1.458s, 0.129s behind, held by B2, waiting on A
        1.500s  line   C at 0.978s, 0.609s behind, held by C1, waiting on A
        3.000s  line   A at 2.968s, 0.126s behind, held by A2, waiting on B
        3.000s  line   B at 2.948s, 0.146s behind, held by B3, waiting on A
        3.000s  line   C at 0.978s, 2.116s behind, held by C1, waiting on A
        4.000s  repair C1 hears from A again
        4.000s  calm   the clients start nothing new, and no more messages are lost
        4.200s  done   every region shows the same records, and has dropped its old versions

      439 writes and 466 reads. Of 41,667 messages, 4,474 lost and 828 repeated.
      No read showed an effect without its cause. With no line, 6 would have.
      No line moved backward or passed an undelivered update.
      """,
  )
}

test "a link that's cut from the start is blamed on its sender" with scenarios {
  expect_output(
    "--cut A:B1@0s..4s --every 1500ms --reads off",
    """
        0.000s  fault  B1 stops hearing from A
        1.500s  line   A at 1.459s, 0.130s behind, held by A0, waiting on C
        1.500s  line   B at 0.000s, 1.589s behind, held by B1, waiting on A
        1.500s  line   C at 1.459s, 0.130s behind, held by C0, waiting on A
        3.000s  line   A at 2.939s, 0.150s behind, held by A0, waiting on C
        3.000s  line   B at 0.000s, 3.089s behind, held by B1, waiting on A
        3.000s  line   C at 2.949s, 0.140s behind, held by C0, waiting on A
        4.000s  repair B1 hears from A again
        4.000s  calm   the clients start nothing new, and no more messages are lost
        4.200s  done   every region shows the same records, and has dropped its old versions

      426 writes and 452 reads. Of 41,253 messages, 4,613 lost and 829 repeated.
      No read showed an effect without its cause. With no line, 3 would have.
      No line moved backward or passed an undelivered update.
      """,
  )
}

test "a region that's cut off from the start waits on the other" with scenarios {
  expect_output(
    "--regions 2 --cut A:B@0s..4s --every 1500ms --reads off",
    """
        0.000s  fault  B0 stops hearing from A
        0.000s  fault  B1 stops hearing from A
        0.000s  fault  B2 stops hearing from A
        0.000s  fault  B3 stops hearing from A
        1.500s  line   A at 1.498s, 0.094s behind, held by A2, waiting on B
        1.500s  line   B at 0.000s, 1.593s behind, held by B0, waiting on A
        3.000s  line   A at 2.990s, 0.098s behind, held by A2, waiting on B
        3.000s  line   B at 0.000s, 3.088s behind, held by B0, waiting on A
        4.000s  repair B0 hears from A again
        4.000s  repair B1 hears from A again
        4.000s  repair B2 hears from A again
        4.000s  repair B3 hears from A again
        4.000s  calm   the clients start nothing new, and no more messages are lost
        4.100s  done   every region shows the same records, and has dropped its old versions

      267 writes and 321 reads. Of 19,337 messages, 4,627 lost and 354 repeated.
      No read showed an effect without its cause. With no line, 0 would have.
      No line moved backward or passed an undelivered update.
      """,
  )
}

test "overlapping cuts of one link are told as one, in either case" with scenarios {
  expect_output(
    "--regions 2 --shards 1 --clients 0 --duration 3s --every 1200ms "
      + "--cut A:B@500ms..1500ms --cut a:b0@1s..2500ms",
    """
        0.500s  fault  B0 stops hearing from A
        1.200s  line   A at 1.194s, 0.080s behind, held by A0, waiting on B
        1.200s  line   B at 0.464s, 0.810s behind, held by B0, waiting on A
        2.400s  line   A at 2.384s, 0.090s behind, held by A0, waiting on B
        2.400s  line   B at 0.464s, 2.010s behind, held by B0, waiting on A
        2.500s  repair B0 hears from A again
        3.000s  calm   the clients start nothing new, and no more messages are lost
        3.050s  done   every region shows the same records, and has dropped its old versions

      0 writes and 0 reads. Of 989 messages, 451 lost and 18 repeated.
      No read showed an effect without its cause. With no line, 0 would have.
      No line moved backward or passed an undelivered update.
      """,
  )
}

// Blame and the clocks.

test "an outage of the region with the fastest clock is blamed on that region" with scenarios {
  outage = each("--crash A@1s..4s", "--cut A:B@1s..4s --cut A:C@1s..4s")
  with_tool(() => {
    output = run_command("--seed 3 --shards 1 --clients 0 --skew 5s --every 3s {outage}").stdout
    expect output.contains("held by B0, waiting on A") and output.contains("by C0, waiting on A")
  })
}

test "a lone region's line is held by its own clock" with scenarios {
  expect_output(
    "--regions 1 --shards 2 --clients 0 --outages 0 --duration 1s",
    """
        0.500s  line   A at 0.548s, 0.010s behind, held by A0, by its own clock
        1.000s  calm   the clients start nothing new, and no more messages are lost
        1.000s  line   A at 1.048s, 0.010s behind, held by A0, by its own clock
        1.050s  done   every region shows the same records, and has dropped its old versions

      0 writes and 0 reads. Of 218 messages, 19 lost and 8 repeated.
      No read showed an effect without its cause. With no line, 0 would have.
      No line moved backward or passed an undelivered update.
      """,
  )
}

// How far behind a line is.

test "a stuck line falls behind, even while the clocks stand still" with scenarios {
  expect_output(
    "--seed 3 --shards 1 --clients 0 --skew 5s --crash A@1s..4s --every 1s",
    """
        1.000s  fault  A0 crashes
        1.000s  line   A at 2.264s, 0.140s behind, held by A0, which is down
        1.000s  line   B at 2.274s, 0.130s behind, held by B0, waiting on C
        1.000s  line   C at 2.284s, 0.120s behind, held by C0, waiting on B
        2.000s  line   A at 2.264s, 1.000s behind, held by A0, which is down
        2.000s  line   B at 2.404s, 0.859s behind, held by B0, waiting on A
        2.000s  line   C at 2.404s, 0.893s behind, held by C0, waiting on A
        3.000s  line   A at 2.264s, 2.000s behind, held by A0, which is down
        3.000s  line   B at 2.404s, 1.859s behind, held by B0, waiting on A
        3.000s  line   C at 2.404s, 1.893s behind, held by C0, waiting on A
        4.000s  repair A0 restarts
        4.000s  calm   the clients start nothing new, and no more messages are lost
        4.000s  line   A at 2.264s, 3.000s behind, held by A0, which has reported no progress
        4.000s  line   B at 2.404s, 2.859s behind, held by B0, waiting on A
        4.000s  line   C at 2.404s, 2.893s behind, held by C0, waiting on A
        4.050s  done   every region shows the same records, and has dropped its old versions

      0 writes and 0 reads. Of 2,965 messages, 871 lost and 49 repeated.
      No read showed an effect without its cause. With no line, 0 would have.
      No line moved backward or passed an undelivered update.
      """,
  )
}

test "a line falls behind while every shard is down" with scenarios {
  expect_output(
    "--regions 1 --shards 1 --clients 0 --crash A@1s..60s --duration 60s --every 25s",
    """
        1.000s  fault  A0 crashes
       25.000s  line   A at 0.948s, 24.005s behind, held by A0, which is down
       50.000s  line   A at 0.948s, 49.005s behind, held by A0, which is down
       60.000s  repair A0 restarts
       60.000s  calm   the clients start nothing new, and no more messages are lost
       60.050s  done   every region shows the same records, and has dropped its old versions

      0 writes and 0 reads. Of 0 messages, 0 lost and 0 repeated.
      No read showed an effect without its cause. With no line, 0 would have.
      No line moved backward or passed an undelivered update.
      """,
  )
}

test "a line that has never moved is behind from the start" with scenarios {
  expect_output(
    "--regions 2 --shards 1 --clients 0 --crash A@0s..5s --crash B@0s..5s --duration 5s --every 2s",
    """
        0.000s  fault  A0 crashes
        0.000s  fault  B0 crashes
        2.000s  line   A at 0.000s, 2.000s behind, held by A0, which is down
        2.000s  line   B at 0.000s, 2.000s behind, held by B0, which is down
        4.000s  line   A at 0.000s, 4.000s behind, held by A0, which is down
        4.000s  line   B at 0.000s, 4.000s behind, held by B0, which is down
        5.000s  repair A0 restarts
        5.000s  repair B0 restarts
        5.000s  calm   the clients start nothing new, and no more messages are lost
        5.050s  done   every region shows the same records, and has dropped its old versions

      0 writes and 0 reads. Of 12 messages, 0 lost and 0 repeated.
      No read showed an effect without its cause. With no line, 0 would have.
      No line moved backward or passed an undelivered update.
      """,
  )
}
