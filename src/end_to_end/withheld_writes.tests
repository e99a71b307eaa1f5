// Which withheld write a read's row names, and which cause.
import server/scenarios
import /src/main { expect_brief, expect_output }

test "a read names the write that it withholds, and its cause" with scenarios {
  expect_brief(
    "--cut A:B0@0s..2s",
    """
      # Ann makes her album private, and then adds a photo.
      100ms ann@A write k0=private
      100ms ann@A write k1=photo
      100ms ann@A read k1 k0

      1.5s bob@B read k0 k1
      1.5s cy@c  read k0 k1
      1.5s kept k0
      1.5s kept k1
      3s bob@B read k0 k1
      """,
    """
        0.100s  write  A by ann: k0=private
        0.100s  write  A by ann: k1=photo
        0.100s  read   A by ann: k0=private k1=photo
        1.500s  read   B by bob: k0=- k1=-  (withholds k1=photo, whose cause k0=private hasn't arrived)
        1.500s  read   C by cy: k0=private k1=photo
        1.500s  kept   k0: A=private B=- C=private
        1.500s  kept   k1: A=photo B=photo C=photo
        3.000s  read   B by bob: k0=private k1=photo
      """,
  )
}

test "of several withheld writes and causes, a read names the lowest and then the newest"
    with scenarios {
  expect_brief(
    "--duration 6s --cut A:C@0s..4s",
    """
      100ms ann@A write k10=title
      100ms ann@A write k3=draft
      100ms ann@A write k3=question
      1s bob@B read k3
      1s bob@B write k7=answer
      1s bob@B write k5=thanks
      2s ann@A write k3=edited
      3s cy@C read k10 k7 k5 k3
      3s cy@C read k7 k10
      3s cy@C read k5 k7
      5s cy@C read k10 k7 k5 k3
      """,
    """
        0.100s  write  A by ann: k10=title
        0.100s  write  A by ann: k3=draft
        0.100s  write  A by ann: k3=question
        1.000s  read   B by bob: k3=question
        1.000s  write  B by bob: k7=answer
        1.000s  write  B by bob: k5=thanks
        2.000s  write  A by ann: k3=edited
        3.000s  read   C by cy: k3=- k5=- k7=- k10=-  (withholds k5=thanks, whose cause k3=question hasn't arrived)
        3.000s  read   C by cy: k7=- k10=-  (withholds k7=answer, whose cause k10=title hasn't arrived)
        3.000s  read   C by cy: k5=- k7=-
        5.000s  read   C by cy: k3=edited k5=thanks k7=answer k10=title
      """,
  )
}

test "a drawn read names the withheld write that was fetched first, and no cause" with scenarios {
  expect_output(
    "--seed 11 --regions 2 --shards 2 --clients 2 --keys 6 --read-size 6 --duration 200ms "
      + "--cut A:B0@0s..200ms --reads all",
    """
        0.000s  fault  B0 stops hearing from A
        0.051s  read   B at 0.000s by u2: k0=- k1=- k2=- k3=- k4=- k5=-
        0.059s  read   B at 0.000s by u3: k0=- k1=- k2=- k3=- k4=- k5=-
        0.066s  read   A at 0.000s by u0: k0=u1#1 k1=- k2=- k3=- k4=u0#1 k5=-
        0.117s  read   A at 0.071s by u1: k0=u1#1 k1=u0#3 k2=- k3=- k4=u0#1 k5=-
        0.141s  read   B at 0.000s by u2: k0=u3#2 k1=- k2=u2#2 k3=- k4=- k5=-
        0.158s  read   B at 0.000s by u3: k0=u3#2 k1=- k2=u2#2 k3=- k4=- k5=-  (withholds k1=u0#3, whose cause hasn't arrived)
        0.175s  read   A at 0.141s by u0: k0=u1#1 k1=u0#3 k2=- k3=- k4=u0#1 k5=u0#4
        0.176s  read   A at 0.141s by u1: k0=u1#1 k1=u0#3 k2=- k3=- k4=u0#1 k5=u0#4
        0.193s  read   B at 0.000s by u2: k0=u3#2 k1=- k2=u2#2 k3=u2#4 k4=- k5=-  (withholds k5=u0#4, whose cause hasn't arrived)
        0.200s  repair B0 hears from A again
        0.200s  calm   the clients start nothing new, and no more messages are lost
        0.205s  read   A at 0.171s by u0: k0=u1#1 k1=u0#3 k2=u2#2 k3=- k4=u0#1 k5=u0#4
        0.222s  read   A at 0.201s by u1: k0=u3#2 k1=u0#3 k2=u2#2 k3=- k4=u0#1 k5=u0#4
        0.350s  done   every region shows the same records, and has dropped its old versions

      8 writes and 11 reads. Of 609 messages, 55 lost and 6 repeated.
      No read showed an effect without its cause. With no line, 2 would have.
      No line moved backward or passed an undelivered update.
      """,
  )
}
