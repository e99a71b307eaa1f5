// Clients that a script moves from one region to another.
import server/scenarios
import /src/main { expect_brief, expect_refusal, run_script, with_tool }

test "a client travels, and comes home" with scenarios {
  expect_brief(
    "--duration 8s",
    """
      # Ann travels, and comes home.
      100ms ann@A write k0=packed
      2s ann@A move B
      2s ann@B read k0 k1
      2s ann@B write k1=landed
      4s ann@B move C
      4s ann@C write k0=unpacked
      6s ann@C move A
      6s ann@A read k0 k1
      8s kept k0
      """,
    """
        0.100s  write  A by ann: k0=packed
        2.000s  move   A to B by ann
        2.000s  read   B by ann: k0=packed k1=-
        2.000s  write  B by ann: k1=landed
        4.000s  move   B to C by ann
        4.000s  write  C by ann: k0=unpacked
        6.000s  move   C to A by ann
        6.000s  read   A by ann: k0=unpacked k1=landed
        8.000s  kept   k0: A=unpacked B=unpacked C=unpacked
      """,
  )
}

test "a move may come first, and waits for a held read" with scenarios {
  expect_brief(
    "--duration 8s --loss 30 --repeats 30",
    """
      0s ann@A write k0=old
      0s dee@A move c
      0s dee@C move B
      2s bob@B read k0 until 7s
      2s bob@B move C
      2s bob@C read k0
      2s dee@B read k0
      4s ann@A write k0=new
      6s kept k0
      """,
    """
        0.000s  write  A by ann: k0=old
        0.000s  move   A to C by dee
        0.000s  move   C to B by dee
        2.000s  read   B by bob: k0=old
        2.000s  move   B to C by bob
        2.000s  read   C by bob: k0=new
        2.000s  read   B by dee: k0=old
        4.000s  write  A by ann: k0=new
        6.000s  kept   k0: A=new B=old,new C=new
      """,
  )
}

test "a move's row comes when it finishes, and the summary doesn't count it" with scenarios {
  with_tool(() => {
    steps = "0s ann@A write k0=x\n100ms ann@A move B"
    output = run_script("--duration 1s --cut A:B@0s..1s", steps).stdout
    rows = output.lines().filter(line => line.contains("  move  "))
    expect rows.size == 1 and rows[0].starts_with("  1.")
    expect rows[0].ends_with("s  move   A to B by ann")
      and output.contains("\n1 write and 0 reads. ")
  })
}

test "a wrong move is refused, and so is a step in a region that was left" with scenarios {
  with_tool(() => {
    expect_refusal(
      run_script("", "1s ann@A move B\n2s ann@B read k0\n3s ann@A read k0\n"),
      "line 3: the earlier lines left its client in another region",
    )

    expect_refusal(
      run_script("", "1s ann@A move B\n2s ann@B move b\n"),
      "line 2: it moves its client to the region that it's already in",
    )

    steps = "# There are only two regions.\n1s ann@A move B\n\n2s ann@B move C\n"
    expect_refusal(run_script("--regions 2", steps), "line 4: there's no such region")
  })
}

// A client's past goes with it.

test "a write depends on what its client wrote before it moved" with scenarios {
  expect_brief(
    "--duration 7s --cut A:C0@0s..5s",
    """
      100ms ann@A write k0=private
      2s ann@A move B
      2s ann@B write k1=photo
      4s cy@C read k0 k1
      7s cy@C read k0 k1
      """,
    """
        0.100s  write  A by ann: k0=private
        2.000s  move   A to B by ann
        2.000s  write  B by ann: k1=photo
        4.000s  read   C by cy: k0=- k1=-  (withholds k1=photo, whose cause k0=private hasn't arrived)
        7.000s  read   C by cy: k0=private k1=photo
      """,
  )
}

test "a record that a client has read doesn't go back when it moves" with scenarios {
  expect_brief(
    "--duration 3s --cut C:B@1s..3s",
    """
      0s cy@C write k0=old
      1.2s cy@C write k0=new
      2s ann@A read k0
      2s ann@A move B
      2s ann@B read k0
      2.5s bob@B read k0
      """,
    """
        0.000s  write  C by cy: k0=old
        1.200s  write  C by cy: k0=new
        2.000s  read   A by ann: k0=new
        2.000s  move   A to B by ann
        2.000s  read   B by ann: k0=new
        2.500s  read   B by bob: k0=old
      """,
  )
}

// These moves go ahead during an outage.

test "a client leaves a region that's down" with scenarios {
  expect_brief(
    "--duration 8s --crash A@2s..6s",
    """
      100ms ann@A write k0=cart
      100ms al@A write k2=cart
      3s ann@A move B
      3s ann@B read k0 k2
      3s ann@B write k1=paid
      3s al@A write k3=paid
      5s kept k1
      5s kept k3
      8s al@A read k1 k3
      """,
    """
        0.100s  write  A by ann: k0=cart
        0.100s  write  A by al: k2=cart
        3.000s  move   A to B by ann
        3.000s  read   B by ann: k0=cart k2=cart
        3.000s  write  B by ann: k1=paid
        3.000s  write  A by al: k3=paid
        5.000s  kept   k1: A=- B=paid C=paid
        5.000s  kept   k3: A=- B=- C=-
        8.000s  read   A by al: k1=paid k3=paid
      """,
  )
}

test "a client leaves a region that's cut off" with scenarios {
  expect_brief(
    "--regions 2 --shards 2 --duration 8s --cut A:B@2s..6s --cut B:A@2s..6s",
    """
      100ms ann@A write k0=old
      2.5s al@A write k0=new
      3s ann@A move B
      3s ann@B read k0 k1
      3s ann@B write k1=here
      5s al@A read k0 k1
      5s bob@B read k0 k1
      8s ann@B read k0 k1
      """,
    """
        0.100s  write  A by ann: k0=old
        2.500s  write  A by al: k0=new
        3.000s  move   A to B by ann
        3.000s  read   B by ann: k0=old k1=-
        3.000s  write  B by ann: k1=here
        5.000s  read   A by al: k0=new k1=-
        5.000s  read   B by bob: k0=old k1=here
        8.000s  read   B by ann: k0=new k1=here
      """,
  )
}

test "reading in a region that's cut off doesn't hold up a move" with scenarios {
  expect_brief(
    "--duration 3s --cut A:B@1s..3s",
    """
      0s ann@A write k0=old
      2s ann@A read k0
      2s ann@A move B
      2s ann@B write k1=here
      2.5s kept k1
      """,
    """
        0.000s  write  A by ann: k0=old
        2.000s  read   A by ann: k0=old
        2.000s  move   A to B by ann
        2.000s  write  B by ann: k1=here
        2.500s  kept   k1: A=here B=here C=here
      """,
  )
}

test "any one running shard lets a client in" with scenarios {
  running = each(0, 1, 2)
  crashes = "--crash B{(running + 1) % 3}@1s..3s --crash B{(running + 2) % 3}@1s..3s"
  expect_brief(
    "--shards 3 --duration 3s {crashes}",
    """
      0s ann@A write k9=old
      2s ann@A move B
      2s ann@B write k{running}=here
      2.5s kept k{running}
      """,
    """
        0.000s  write  A by ann: k9=old
        2.000s  move   A to B by ann
        2.000s  write  B by ann: k{running}=here
        2.500s  kept   k{running}: A=here B=here C=here
      """,
  )
}

// These wait for it to end.

test "a move waits out an outage that hides its client's write" with scenarios {
  outage = each("--cut A:B@0s..3s", "--cut A:B@0s..2s --crash A@1.4s..3s", "--crash C@0s..3s")

  expect_brief(
    "--duration 3s {outage}",
    """
      1s ann@A write k0=mine
      1.5s ann@A move B
      1.5s ann@B write k1=after
      1.5s ann@B read k0 k1
      2s kept k1
      """,
    """
        1.000s  write  A by ann: k0=mine
        1.500s  move   A to B by ann
        1.500s  write  B by ann: k1=after
        1.500s  read   B by ann: k0=mine k1=after
        2.000s  kept   k1: A=- B=- C=-
      """,
  )
}

test "a third region's crash holds up only a client that has seen a later write" with scenarios {
  expect_brief(
    "--duration 8s --crash C1@1s..6s",
    """
      2s ann@A write k0=mine
      3s ann@A move B
      3s ann@B write k2=late
      3s al@A move B
      3s al@B write k3=prompt
      5s kept k0
      5s kept k2
      5s kept k3
      8s kept k2
      """,
    """
        2.000s  write  A by ann: k0=mine
        3.000s  move   A to B by ann
        3.000s  write  B by ann: k2=late
        3.000s  move   A to B by al
        3.000s  write  B by al: k3=prompt
        5.000s  kept   k0: A=mine B=mine C=mine
        5.000s  kept   k2: A=- B=- C=-
        5.000s  kept   k3: A=prompt B=prompt C=prompt
        8.000s  kept   k2: A=late B=late C=late
      """,
  )
}

test "a move into a region that's wholly down waits, with nothing seen" with scenarios {
  expect_brief(
    "--duration 5s --crash B@0s..3s",
    """
      1s ann@A move B
      1s ann@B move C
      1s ann@C write k0=here
      2.5s kept k0
      5s kept k0
      """,
    """
        1.000s  move   A to B by ann
        1.000s  move   B to C by ann
        1.000s  write  C by ann: k0=here
        2.500s  kept   k0: A=- B=- C=-
        5.000s  kept   k0: A=here B=here C=here
      """,
  )
}
