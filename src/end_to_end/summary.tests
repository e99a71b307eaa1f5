// The summary's counts of reads and messages.
import server/scenarios { run_command }
import /src/main { expect_output, run_script, with_tool }

test "--reads all prints every read that the summary counts" with scenarios {
  with_tool(() => {
    output = run_command("--duration 500ms --reads all").stdout
    expect output.contains(" and {output.count("  read   ")} reads.")
  })
}

test "the summary counts the reads that withheld a write" with scenarios {
  with_tool(() => {
    busy = "--regions 2 --shards 2 --clients 8 --read-size 4 --duration 1s --loss 0"
    output = run_command("{busy} --cut A:B1@100ms..1s --reads all").stdout
    withheld = output.count("(withholds ")
    expect withheld > 0 and output.contains("With no line, {withheld} would have.")
  })
}

test "the summary counts a script's reads that withheld a write" with scenarios {
  with_tool(() => {
    steps = "0s ann@A write k0=x\n0s ann@A write k1=x\n900ms bob@B read k0 k1\n900ms bob@B read k1"
    output = run_script("--duration 1s --cut A:B0@0s..1s", steps).stdout
    expect output.contains(
      "s  read   B at 0.000s by bob: k0=- k1=-  (withholds k1=x, whose cause k0=x hasn't arrived)\n"
    )

    expect output.contains("2 writes and 2 reads.") and output.contains("no line, 1 would have.")
  })
}

test "with every message repeated and lost, no more are lost than there were" with scenarios {
  expect_output(
    "--loss 100 --repeats 100 --every 4s --reads off",
    """
        1.257s  fault  C2 crashes
        2.044s  repair C2 restarts
        2.871s  fault  C0 stops hearing from A
        3.561s  repair C0 hears from A again
        4.000s  line   A at 0.000s, 4.089s behind, held by A0, waiting on C
        4.000s  line   B at 0.000s, 4.089s behind, held by B0, waiting on C
        4.000s  line   C at 0.000s, 4.089s behind, held by C0, waiting on B
        4.000s  calm   the clients start nothing new, and no more messages are lost
        4.200s  done   every region shows the same records, and has dropped its old versions

      4 writes and 5 reads. Of 55,004 messages, 50,135 lost and 27,295 repeated.
      No read showed an effect without its cause. With no line, 0 would have.
      No line moved backward or passed an undelivered update.
      """,
  )
}

test "repeats don't raise the share of messages that are lost" with scenarios {
  expect_output(
    "--loss 30 --repeats 50 --outages 0 --every 4s --reads off",
    """
        4.000s  line   A at 3.939s, 0.150s behind, held by A0, waiting on C
        4.000s  line   B at 3.879s, 0.210s behind, held by B3, waiting on A
        4.000s  line   C at 3.919s, 0.170s behind, held by C0, waiting on A
        4.000s  calm   the clients start nothing new, and no more messages are lost
        4.200s  done   every region shows the same records, and has dropped its old versions

      276 writes and 314 reads. Of 67,013 messages, 19,213 lost and 22,105 repeated.
      No read showed an effect without its cause. With no line, 0 would have.
      No line moved backward or passed an undelivered update.
      """,
  )
}

test "with every message repeated and none lost, about half are repeats" with scenarios {
  expect_output(
    "--loss 0 --repeats 100 --outages 0 --duration 1s --every 1s --reads off",
    """
        1.000s  line   A at 0.948s, 0.141s behind, held by A1, waiting on C
        1.000s  line   B at 0.919s, 0.169s behind, held by B3, waiting on A
        1.000s  line   C at 0.949s, 0.140s behind, held by C0, waiting on A
        1.000s  calm   the clients start nothing new, and no more messages are lost
        1.200s  done   every region shows the same records, and has dropped its old versions

      131 writes and 137 reads. Of 30,484 messages, 0 lost and 15,038 repeated.
      No read showed an effect without its cause. With no line, 0 would have.
      No line moved backward or passed an undelivered update.
      """,
  )
}

test "with no repeats, the summary counts just the messages that were sent" with scenarios {
  expect_output(
    "--repeats 0 --every 4s --reads off",
    """
        1.257s  fault  C2 crashes
        2.044s  repair C2 restarts
        2.871s  fault  C0 stops hearing from A
        3.561s  repair C0 hears from A again
        4.000s  line   A at 3.949s, 0.140s behind, held by A0, waiting on C
        4.000s  line   B at 3.939s, 0.150s behind, held by B2, waiting on A
        4.000s  line   C at 3.949s, 0.139s behind, held by C0, waiting on A
        4.000s  calm   the clients start nothing new, and no more messages are lost
        4.200s  done   every region shows the same records, and has dropped its old versions

      405 writes and 424 reads. Of 39,349 messages, 4,360 lost and 0 repeated.
      No read showed an effect without its cause. With no line, 0 would have.
      No line moved backward or passed an undelivered update.
      """,
  )
}
