#!/bin/sh
# Long outages, each with all that it must print. They're too slow for src/main.tests.
set -eu

expect_output() {
  "$PROGRAM" "$@" > out
  diff - out
}

expect_output --duration 2m --crash B1@1s..2m --every 1m <<'END'
  0.016s  read   A at 0.000s by u2: k2=- k3=- k7=-
  0.067s  read   C at 0.000s by u6: k2=- k3=- k4=-
  0.103s  read   B at 0.000s by u5: k4=- k5=u3#2 k7=-
  1.000s  fault  B1 crashes
  8.260s  read   A at 1.089s by u2: k5=u2#200 k6=u1#187 k7=u0#211  (withholds k6=u7#208, whose cause hasn't arrived)
 60.000s  line   A at 1.089s, 58.962s behind, held by A1, waiting on B
 60.000s  line   B at 0.979s, 59.072s behind, held by B1, which is down
 60.000s  line   C at 1.089s, 58.962s behind, held by C1, waiting on B
 60.007s  read   A at 1.089s by u1: k1=u1#1484 k3=u0#1511 k5=u0#1512
 60.014s  read   C at 1.089s by u8: k1=u7#1519 k3=u7#1520 k6=u6#1468
 65.286s  read   A at 1.089s by u2: k0=u1#1627 k5=u0#1626 k6=u0#1620  (withholds k6=u7#1657, whose cause hasn't arrived)
 92.678s  read   C at 1.089s by u6: k0=u8#2297 k1=u6#2283 k7=u6#2282  (withholds k1=u1#2317, whose cause hasn't arrived)
120.000s  repair B1 restarts
120.000s  calm   the clients start nothing new, and no more messages are lost
120.000s  line   A at 1.089s, 118.971s behind, held by A1, waiting on B
120.000s  line   B at 0.979s, 119.081s behind, held by B1, waiting on A
120.000s  line   C at 1.089s, 118.971s behind, held by C1, waiting on B
120.002s  read   B at 0.979s by u3: k4=u3#27 k5=u5#25 k7=u3#24  (withholds k7=u8#2972, whose cause hasn't arrived)
120.003s  read   C at 1.089s by u7: k3=u6#2980 k5=u7#3013 k7=u8#2972
120.150s  done   every region shows the same records, and has dropped its old versions

9,062 writes and 8,984 reads. Of 1,100,227 messages, 212,220 lost and 21,392 repeated.
No read showed an effect without its cause. With no line, 21 would have.
No line moved backward or passed an undelivered update.
END

expect_output --keys 5000 --duration 1m --cut A:B@1s..1m --every 30s <<'END'
  0.035s  read   B at 0.000s by u3: k1494=- k2414=- k2694=-
  0.036s  read   A at 0.000s by u2: k1284=- k1996=- k4822=-
  0.040s  read   C at 0.000s by u6: k1387=- k2254=- k2823=-
  1.000s  fault  B0 stops hearing from A
  1.000s  fault  B1 stops hearing from A
  1.000s  fault  B2 stops hearing from A
  1.000s  fault  B3 stops hearing from A
 14.087s  read   B at 0.929s by u3: k1454=- k3213=u5#68 k4606=u1#5  (withholds k3213=u7#315, whose cause hasn't arrived)
 30.000s  line   A at 29.948s, 0.141s behind, held by A1, waiting on C
 30.000s  line   B at 0.929s, 29.160s behind, held by B3, waiting on A
 30.000s  line   C at 29.959s, 0.130s behind, held by C0, waiting on A
 30.015s  read   C at 29.959s by u7: k1652=- k2171=u7#68 k4101=u7#172
 30.017s  read   A at 29.948s by u2: k1176=u5#453 k2753=- k3010=u5#398
 30.064s  read   B at 0.929s by u4: k483=- k1543=- k2816=-
 30.481s  read   B at 0.929s by u3: k1912=- k2112=u3#29 k3840=-  (withholds k3840=u6#574, whose cause hasn't arrived)
 60.000s  repair B0 hears from A again
 60.000s  repair B1 hears from A again
 60.000s  repair B2 hears from A again
 60.000s  repair B3 hears from A again
 60.000s  calm   the clients start nothing new, and no more messages are lost
 60.000s  line   A at 59.949s, 0.144s behind, held by A0, waiting on C
 60.000s  line   B at 0.929s, 59.164s behind, held by B3, waiting on A
 60.000s  line   C at 59.949s, 0.144s behind, held by C0, waiting on A
 60.001s  read   A at 59.948s by u2: k3287=u5#25 k3514=- k3615=u6#961
 60.002s  read   B at 0.929s by u4: k1338=u4#974 k1993=- k2521=-
 60.200s  done   every region shows the same records, and has dropped its old versions

6,686 writes and 6,760 reads. Of 585,881 messages, 103,602 lost and 11,254 repeated.
No read showed an effect without its cause. With no line, 145 would have.
No line moved backward or passed an undelivered update.
END

expect_output --shards 1 --clients 10 --duration 1m --cut A:B@1s..1m --every 30s --reads off <<'END'
  1.000s  fault  B0 stops hearing from A
 30.000s  line   A at 29.815s, 0.136s behind, held by A0, waiting on C
 30.000s  line   B at 0.888s, 29.063s behind, held by B0, waiting on A
 30.000s  line   C at 29.870s, 0.081s behind, held by C0, waiting on B
 60.000s  repair B0 hears from A again
 60.000s  calm   the clients start nothing new, and no more messages are lost
 60.000s  line   A at 59.820s, 0.128s behind, held by A0, waiting on B
 60.000s  line   B at 0.888s, 59.060s behind, held by B0, waiting on A
 60.000s  line   C at 59.868s, 0.080s behind, held by C0, waiting on A
 60.250s  done   every region shows the same records, and has dropped its old versions

22,943 writes and 22,294 reads. Of 416,195 messages, 70,089 lost and 8,126 repeated.
No read showed an effect without its cause. With no line, 3 would have.
No line moved backward or passed an undelivered update.
END
