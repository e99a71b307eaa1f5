#!/bin/sh
# Long outages, each with all that it must print. They're too slow for src/main.tests.
set -eu

expect_output() {
  "$PROGRAM" "$@" > out
  diff - out
}

expect_output --duration 2m --crash B1@1s..2m --every 1m <<'END'
  0.016s  read   A at 0.000s by u2: k2=- k3=- k7=-
  0.067s  read   C at 0.000s by u6: k2=- k3=- k4=-
  0.103s  read   B at 0.000s by u5: k4=- k5=u3#2 k7=-
  0.881s  read   B at 0.799s by u5: k1=u5#15 k6=u5#13 k7=u1#19  (withholds k1=u0#23, whose cause hasn't arrived)
  1.000s  fault  B1 crashes
  5.851s  read   A at 1.089s by u1: k0=u2#148 k3=u2#142 k4=u1#148  (withholds k3=u8#146, whose cause hasn't arrived)
 26.806s  read   C at 1.089s by u7: k0=u7#685 k4=u6#656 k5=u6#662  (withholds k5=u1#679, whose cause hasn't arrived)
 60.000s  line   A at 1.089s, 58.968s behind, held by A1, waiting on B
 60.000s  line   B at 0.979s, 59.078s behind, held by B1, which is down
 60.000s  line   C at 1.089s, 58.968s behind, held by C1, waiting on B
 60.010s  read   A at 1.089s by u2: k0=u2#1533 k1=u0#1497 k3=u1#1508
 60.037s  read   C at 1.089s by u7: k2=u6#1502 k3=u7#1511 k5=u8#1517
 61.512s  read   A at 1.089s by u0: k0=u1#1545 k2=u0#1527 k3=u0#1536  (withholds k3=u6#1537, whose cause hasn't arrived)
120.000s  repair B1 restarts
120.000s  calm   the clients start nothing new, and no more messages are lost
120.000s  line   A at 1.089s, 118.969s behind, held by A1, waiting on B
120.000s  line   B at 0.979s, 119.079s behind, held by B1, waiting on A
120.000s  line   C at 1.089s, 118.969s behind, held by C1, waiting on B
120.003s  read   B at 0.979s by u4: k0=u3#26 k1=u0#23 k6=u4#24  (withholds k0=u0#2994, whose cause hasn't arrived)
120.018s  read   C at 1.089s by u7: k0=u6#3013 k3=u7#2994 k6=u6#3010
120.200s  done   every region shows the same records, and has dropped its old versions

9,202 writes and 8,960 reads. Of 1,099,318 messages, 211,911 lost and 21,411 repeated.
No read showed an effect without its cause. With no line, 21 would have.
No line moved backward or passed an undelivered update.
END

expect_output --keys 5000 --duration 1m --cut A:B@1s..1m --every 30s <<'END'
  0.035s  read   B at 0.000s by u3: k1494=- k2414=- k2694=-
  0.036s  read   A at 0.000s by u2: k1284=- k1996=- k4822=-
  0.040s  read   C at 0.000s by u6: k1387=- k2254=- k2823=-
  1.000s  fault  B0 stops hearing from A
  1.000s  fault  B1 stops hearing from A
  1.000s  fault  B2 stops hearing from A
  1.000s  fault  B3 stops hearing from A
 14.300s  read   B at 0.919s by u5: k984=- k2164=- k4909=-  (withholds k4909=u7#195, whose cause hasn't arrived)
 30.000s  line   A at 29.959s, 0.130s behind, held by A0, waiting on C
 30.000s  line   B at 0.919s, 29.170s behind, held by B2, waiting on A
 30.000s  line   C at 29.939s, 0.150s behind, held by C0, waiting on A
 30.007s  read   C at 29.909s by u6: k2243=- k2969=u4#338 k3989=-
 30.038s  read   B at 0.919s by u3: k2044=- k2189=- k3960=-
 30.109s  read   A at 30.039s by u2: k1667=u3#706 k3151=- k3431=-
 30.875s  read   B at 0.919s by u5: k913=- k963=- k1239=-  (withholds k963=u7#734, whose cause hasn't arrived)
 60.000s  repair B0 hears from A again
 60.000s  repair B1 hears from A again
 60.000s  repair B2 hears from A again
 60.000s  repair B3 hears from A again
 60.000s  calm   the clients start nothing new, and no more messages are lost
 60.000s  line   A at 59.949s, 0.140s behind, held by A0, waiting on C
 60.000s  line   B at 0.919s, 59.170s behind, held by B2, waiting on A
 60.000s  line   C at 59.949s, 0.140s behind, held by C0, waiting on A
 60.006s  read   C at 59.949s by u8: k2718=u3#1377 k4414=- k4635=u0#884
 60.200s  done   every region shows the same records, and has dropped its old versions

6,742 writes and 6,825 reads. Of 584,933 messages, 103,221 lost and 11,422 repeated.
No read showed an effect without its cause. With no line, 155 would have.
No line moved backward or passed an undelivered update.
END

expect_output --shards 1 --clients 10 --duration 1m --cut A:B@1s..1m --every 30s --reads off <<'END'
  1.000s  fault  B0 stops hearing from A
 30.000s  line   A at 29.815s, 0.137s behind, held by A0, waiting on C
 30.000s  line   B at 0.888s, 29.064s behind, held by B0, waiting on A
 30.000s  line   C at 29.860s, 0.092s behind, held by C0, waiting on B
 60.000s  repair B0 hears from A again
 60.000s  calm   the clients start nothing new, and no more messages are lost
 60.000s  line   A at 59.815s, 0.136s behind, held by A0, waiting on C
 60.000s  line   B at 0.888s, 59.063s behind, held by B0, waiting on A
 60.000s  line   C at 59.858s, 0.093s behind, held by C0, waiting on A
 60.250s  done   every region shows the same records, and has dropped its old versions

22,749 writes and 22,247 reads. Of 415,915 messages, 70,416 lost and 8,004 repeated.
No read showed an effect without its cause. With no line, 3 would have.
No line moved backward or passed an undelivered update.
END
