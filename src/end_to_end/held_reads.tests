// Reads that a script holds open with `until`.
import server/scenarios
import /src/main { expect_brief, expect_refusal, run_script, with_tool }

test "a read may be held until --duration, and no longer" with scenarios {
  with_tool(() => {
    steps = "1s ann@A read k0 until 2s\n1s bob@B read k0 until 2001ms\n"
    expect_refusal(
      run_script("--duration 2s", steps),
      "line 2: it has a time that's past --duration",
    )
  })
}

// A held read keeps its snapshot.

test "held reads keep their versions and their snapshots through loss and repeats" with scenarios {
  expect_brief(
    "--duration 10s --loss 40 --repeats 30",
    """
      0s ann@A write k0=old
      0s ann@A write k1=old
      2s r1@B read k0 k1 until 7s
      2s r2@B read k1 k0 until 7s
      2s r3@B read k0 k1 until 7s
      2s r4@B read k1 k0 until 7s
      2s r5@B read k0 k1 until 7s
      2s r6@B read k1 k0 until 7s
      4s ann@A write k0=new
      4s ann@A write k1=new
      6s kept k0
      6s bea@B read k0 k1
      6s r1@B read k0 k1
      10s kept k0
      """,
    """
        0.000s  write  A by ann: k0=old
        0.000s  write  A by ann: k1=old
        2.000s  read   B by r1: k0=old k1=old
        2.000s  read   B by r2: k0=old k1=old
        2.000s  read   B by r3: k0=old k1=old
        2.000s  read   B by r4: k0=old k1=old
        2.000s  read   B by r5: k0=old k1=old
        2.000s  read   B by r6: k0=old k1=old
        4.000s  write  A by ann: k0=new
        4.000s  write  A by ann: k1=new
        6.000s  kept   k0: A=new B=old,new C=new
        6.000s  read   B by bea: k0=new k1=new
        6.000s  read   B by r1: k0=new k1=new
       10.000s  kept   k0: A=new B=new C=new
      """,
  )
}

test "a held read shows no later write, though another client holds a read too" with scenarios {
  expect_brief(
    "--regions 1 --shards 2 --skew 10s --loss 0 --duration 8s --seed 2",
    """
      500ms ann@A write k1=old
      1s al@A read k0 until 8s
      3s bea@A read k0 k1 until 8s
      4s kept k1
      5s ann@A write k1=new
      """,
    """
        0.500s  write  A by ann: k1=old
        1.000s  read   A by al: k0=-
        3.000s  read   A by bea: k0=- k1=old
        4.000s  kept   k1: A=old
        5.000s  write  A by ann: k1=new
      """,
  )
}

test "a held read shows no write made 100 ms later, and its version is kept" with scenarios {
  expect_brief(
    "--skew 2s --loss 0 --duration 8s --seed 21",
    """
      500ms ann@A write k1=old
      1s al@A read k0 until 6s
      3s bea@A read k0 k1 until 6s
      3.1s ann@A write k1=new
      5s kept k1
      8s kept k1
      """,
    """
        0.500s  write  A by ann: k1=old
        1.000s  read   A by al: k0=-
        3.000s  read   A by bea: k0=- k1=old
        3.100s  write  A by ann: k1=new
        5.000s  kept   k1: A=old,new B=new C=new
        8.000s  kept   k1: A=new B=new C=new
      """,
  )
}

test "a held read shows no later write from a shard that has restarted" with scenarios {
  expect_brief(
    "--regions 1 --shards 2 --skew 2s --loss 0 --crash A1@1.5s..4s --duration 8s --seed 10",
    """
      500ms ann@A write k1=old
      1s al@A read k0 until 8s
      2s bea@A read k0 k1 until 8s
      4.1s ann@A write k1=new
      """,
    """
        0.500s  write  A by ann: k1=old
        1.000s  read   A by al: k0=-
        2.000s  read   A by bea: k0=- k1=old
        4.100s  write  A by ann: k1=new
      """,
  )
}

// It begins again after a crash.

test "a held read begins again only if the shard that runs it crashes" with scenarios {
  expect_brief(
    "--duration 7s --crash B0@3s..4s",
    """
      100ms ann@A write k0=old
      100ms ann@A write k1=old
      1s bob@B read k0 k1 until 6s
      1s bea@B read k1 k0 until 6s
      2s ann@A write k0=new
      2s ann@A write k1=new
      3.5s kept k0
      3.5s ben@B read k0 k1 until 6s
      7s kept k0
      """,
    """
        0.100s  write  A by ann: k0=old
        0.100s  write  A by ann: k1=old
        1.000s  read   B by bob: k0=new k1=new  (began again)
        1.000s  read   B by bea: k0=old k1=old
        2.000s  write  A by ann: k0=new
        2.000s  write  A by ann: k1=new
        3.500s  kept   k0: A=new B=old,new C=new
        3.500s  read   B by ben: k0=new k1=new
        7.000s  kept   k0: A=new B=new C=new
      """,
  )
}

test "a read that withholds a write and began again says both, as judged at its end"
    with scenarios {
  expect_brief(
    "--duration 2s --cut A:B0@0s..2s --crash B1@300ms..400ms",
    """
      100ms bob@B read k1 k0 until 1500ms
      500ms ann@A write k0=private
      500ms ann@A write k1=photo
      """,
    """
        0.100s  read   B by bob: k0=- k1=-  (withholds k1=photo, whose cause k0=private hasn't arrived)  (began again)
        0.500s  write  A by ann: k0=private
        0.500s  write  A by ann: k1=photo
      """,
  )
}

// It doesn't get in other clients' way.

test "a held read doesn't hide other clients' writes from each other" with scenarios {
  expect_brief(
    "--regions 1 --shards 2 --skew 10s --loss 0 --duration 8s --seed 2",
    """
      1s bea@A read k0 until 8s
      2s ann@A write k0=new
      3s bob@A read k1 k0
      7s bob@A read k1 k0
      7s cy@A read k0 k1
      """,
    """
        1.000s  read   A by bea: k0=-
        2.000s  write  A by ann: k0=new
        3.000s  read   A by bob: k0=new k1=-
        7.000s  read   A by bob: k0=new k1=-
        7.000s  read   A by cy: k0=new k1=-
      """,
  )
}

test "held reads don't delay another client's move" with scenarios {
  arguments = "--regions 2 --shards 2 --skew 2s --loss 0 --duration 8s --seed 11"
  steps = """
    1s x@A read k0 until 8s
    1s y@B read k0 until 8s
    3s ann@A write k0=new
    3s ann@A move B
    3s ann@B write k1=here
    4s kept k1
    """

  rows = """
      1.000s  read   A by x: k0=-
      1.000s  read   B by y: k0=-
      3.000s  write  A by ann: k0=new
      3.000s  move   A to B by ann
      3.000s  write  B by ann: k1=here
      4.000s  kept   k1: A=here B=here
    """

  expect_brief(arguments, steps, rows)
  with_tool(() => {
    output = run_script(arguments, steps).stdout
    [move] = output.lines().filter(line => line.contains("  move  ")) else panic("there's one")
    expect "  3.000s" < move < "  3.150s"
  })
}
