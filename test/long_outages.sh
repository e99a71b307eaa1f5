#!/bin/sh
# Long outages, each with all that it must print. They're too slow for src/main.tests.
set -eu

expect_output() {
  "$PROGRAM" "$@" > out
  diff - out
}

expect_output --duration 2m --crash B1@1s..2m --every 1m <<'END'
  0.016s  read   A at 0.000s by u2: k2=- k3=- k7=-
  0.067s  read   C at 0.000s by u6: k2=- k3=- k4=-
  0.103s  read   B at 0.000s by u5: k4=- k5=u3#2 k7=-
  1.000s  fault  B1 crashes
  8.260s  read   A at 1.089s by u2: k5=u2#200 k6=u1#187 k7=u0#211  (withholds k6=u7#208, whose cause hasn't arrived)
 19.356s  read   C at 1.089s by u6: k0=u6#444 k4=u7#479 k7=u7#487  (withholds k7=u2#483, whose cause hasn't arrived)
 60.000s  line   A at 1.089s, 58.962s behind, held by A1, waiting on B
 60.000s  line   B at 0.979s, 59.072s behind, held by B1, which is down
 60.000s  line   C at 1.089s, 58.962s behind, held by C1, waiting on B
 60.000s  read   A at 1.089s by u0: k2=u2#1484 k4=u2#1485 k7=u2#1468
 60.007s  read   C at 1.089s by u7: k0=u7#1500 k1=u6#1499 k2=u6#1494
 60.881s  read   A at 1.089s by u1: k0=u2#1503 k5=u2#1506 k7=u1#1508  (withholds k7=u8#1516, whose cause hasn't arrived)
120.000s  repair B1 restarts
120.000s  calm   the clients start nothing new, and no more messages are lost
120.000s  line   A at 1.089s, 118.962s behind, held by A1, waiting on B
120.000s  line   B at 0.979s, 119.072s behind, held by B1, waiting on A
120.000s  line   C at 1.089s, 118.962s behind, held by C1, waiting on B
120.001s  read   C at 1.089s by u8: k0=u8#2972 k2=u6#3007 k7=u6#3004
120.002s  read   B at 0.919s by u4: k0=u3#26 k1=u0#23 k3=u3#19  (withholds k0=u8#2972, whose cause hasn't arrived)
120.200s  done   every region shows the same records, and has dropped its old versions

9,001 writes and 9,034 reads. Of 1,098,523 messages, 208,852 lost and 21,564 repeated.
No read showed an effect without its cause. With no line, 26 would have.
No line moved backward or passed an undelivered update.
END

expect_output --keys 5000 --duration 1m --cut A:B@1s..1m --every 30s <<'END'
  0.035s  read   B at 0.000s by u3: k1494=- k2414=- k2694=-
  0.036s  read   A at 0.000s by u2: k1284=- k1996=- k4822=-
  0.040s  read   C at 0.000s by u6: k1387=- k2254=- k2823=-
  1.000s  fault  B0 stops hearing from A
  1.000s  fault  B1 stops hearing from A
  1.000s  fault  B2 stops hearing from A
  1.000s  fault  B3 stops hearing from A
 14.087s  read   B at 0.929s by u3: k1454=- k3213=u5#68 k4606=u1#5  (withholds k3213=u7#315, whose cause hasn't arrived)
 30.000s  line   A at 29.949s, 0.140s behind, held by A0, waiting on C
 30.000s  line   B at 0.929s, 29.160s behind, held by B2, waiting on A
 30.000s  line   C at 29.939s, 0.150s behind, held by C2, waiting on A
 30.014s  read   B at 0.929s by u5: k251=- k311=u3#355 k2180=-
 30.023s  read   A at 29.949s by u2: k1974=u4#37 k2953=- k2999=-
 30.034s  read   B at 0.929s by u3: k3581=- k4495=- k4836=-  (withholds k4836=u7#299, whose cause hasn't arrived)
 30.061s  read   C at 29.989s by u8: k752=- k3146=- k3797=u5#152
 60.000s  repair B0 hears from A again
 60.000s  repair B1 hears from A again
 60.000s  repair B2 hears from A again
 60.000s  repair B3 hears from A again
 60.000s  calm   the clients start nothing new, and no more messages are lost
 60.000s  line   A at 59.939s, 0.150s behind, held by A0, waiting on C
 60.000s  line   B at 0.929s, 59.160s behind, held by B2, waiting on A
 60.000s  line   C at 59.939s, 0.150s behind, held by C0, waiting on A
 60.004s  read   B at 0.929s by u4: k1634=- k3057=- k4265=-  (withholds k1634=u6#1488, whose cause hasn't arrived)
 60.006s  read   A at 59.939s by u0: k3287=u5#25 k3514=u6#1128 k4595=u6#906
 60.200s  done   every region shows the same records, and has dropped its old versions

6,735 writes and 6,732 reads. Of 584,199 messages, 103,044 lost and 11,281 repeated.
No read showed an effect without its cause. With no line, 154 would have.
No line moved backward or passed an undelivered update.
END

expect_output --shards 1 --clients 10 --duration 1m --cut A:B@1s..1m --every 30s --reads off <<'END'
  1.000s  fault  B0 stops hearing from A
 30.000s  line   A at 29.750s, 0.198s behind, held by A0, waiting on B
 30.000s  line   B at 0.888s, 29.060s behind, held by B0, waiting on A
 30.000s  line   C at 29.868s, 0.080s behind, held by C0, waiting on A
 60.000s  repair B0 hears from A again
 60.000s  calm   the clients start nothing new, and no more messages are lost
 60.000s  line   A at 59.700s, 0.250s behind, held by A0, waiting on B
 60.000s  line   B at 0.888s, 59.062s behind, held by B0, waiting on A
 60.000s  line   C at 59.858s, 0.092s behind, held by C0, waiting on A
 60.550s  done   every region shows the same records, and has dropped its old versions

22,536 writes and 22,468 reads. Of 404,223 messages, 60,267 lost and 7,895 repeated.
No read showed an effect without its cause. With no line, 2 would have.
No line moved backward or passed an undelivered update.
END
