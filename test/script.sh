#!/bin/sh
# Runs the built program on real files: the script in README.md, and then two long ones.
set -eu

cat > album.txt <<'END'
# Ann makes her album private, and then adds a photo.
100ms ann@A write k0=private
100ms ann@A write k1=photo
1s bob@B read k0 k1
1s kept k0

# Bea's read stays open while the album changes again.
3s bea@B read k1 k0 until 5s
3.5s ann@A write k0=public
4.5s kept k0
6s kept k0
END

"$PROGRAM" --script album.txt --brief --cut A:B0@0s..2s --duration 6s > out
diff - out <<'END'
  0.100s  write  A by ann: k0=private
  0.100s  write  A by ann: k1=photo
  1.000s  read   B by bob: k0=- k1=-  (withholds k1=photo, whose cause k0=private hasn't arrived)
  1.000s  kept   k0: A=private B=- C=private
  3.000s  read   B by bea: k0=private k1=photo
  3.500s  write  A by ann: k0=public
  4.500s  kept   k0: A=public B=private,public C=public
  6.000s  kept   k0: A=public B=public C=public
END

# A read is held for five minutes while its record is written 50,000 times. Then 10,000 steps all
# come due at the end, and run long past it.
awk 'BEGIN {
  print "0s ann@A write k0=first"
  print "2s bob@B read k0 until 300s"
  for (i = 0; i < 50000; i++) print 4000 + i * 5 "ms ann@A write k0=again"
  print "299s kept k0"
  for (i = 0; i < 10000; i++) print "300s bob@B read k0"
}' > long.txt

"$PROGRAM" --script long.txt --brief --duration 5m --loss 0 > out
test "$(wc -l < out)" -eq 60003
grep -qx '  2.000s  read   B by bob: k0=first' out
grep -q '^299.000s  kept   k0: A=again B=first,again,.* C=again$' out
test "$(grep -cx '300.000s  read   B by bob: k0=again' out)" -eq 10000

# Ann moves 3,000 times, and reads in each region what she wrote in the last. Her first move waits
# out a cut of a minute.
awk 'BEGIN {
  split("A B C", regions)
  for (i = 0; i < 3000; i++) {
    here = regions[i % 3 + 1]
    there = regions[(i + 1) % 3 + 1]
    print "1s ann@" here " write k" i % 8 "=v" i
    print "1s ann@" here " move " there
    print "1s ann@" there " read k" i % 8
  }
}' > tour.txt

"$PROGRAM" --script tour.txt --brief --duration 1m --cut A:B@0s..1m > out
test "$(grep -c '  move   ' out)" -eq 3000
test "$(sed -n 's/.* read .*: //p' out)" = "$(sed -n 's/.* write //p' tour.txt)"
