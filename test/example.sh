#!/bin/sh
# Runs the built program on the example menu, as README.md does.
set -eu
menu="$(dirname "$0")/../examples/esperanza.menu"

cat > expected <<'END'
Half a dozen sweet rolls   $72.00
  4 concha
  1 oreja
  1 dona
  (earns 1 stamp)
Drink at half price        $15.00
  1 café, 50% off
  (spends 1 stamp)
1 dona                     $13.50
3 bolillo                  $10.50

At ordinary prices        $139.50
You save                   $28.50
TOTAL                     $111.00

Search finished: no receipt is cheaper.
END

echo "café, 4 concha, oreja, 2 dona, 3 bolillo" | "$PROGRAM" "$menu" > out
diff expected out

echo "bolillo, dona, 2 concha, oreja, 2 bolillo, dona, café, 2 concha" | "$PROGRAM" "$menu" > out
diff expected out

cat > expected <<'END'
Ten plain rolls (50 times)  $1,500.00
  500 bolillo
  (earns 50 stamp)

At ordinary prices          $1,750.00
You save                      $250.00
TOTAL                       $1,500.00

Search finished: no receipt is cheaper.
END

echo "500 bolillo" | "$PROGRAM" "$menu" > out
diff expected out

# Two visits with one card.
echo "6 oreja, 10 bolillo" | "$PROGRAM" "$menu" --card "" > out
grep -qx 'Card before: nothing' out
card=$(sed -n 's/^Card after: //p' out)
[ "$card" = "2 stamp" ]

cat > expected <<'END'
Drink at half price  $15.00
  1 café, 50% off
  (spends 1 stamp)

At ordinary prices   $30.00
You save             $15.00
TOTAL                $15.00

Card before: 2 stamp
Card after: 1 stamp

Search finished: no receipt is cheaper.
END

echo "café" | "$PROGRAM" "$menu" --card "$card" > out
diff expected out

# A receipt that can't be written exits with 3.
if [ -w /dev/full ]; then
  code=0
  echo concha | "$PROGRAM" "$menu" > /dev/full 2> err || code=$?
  [ "$code" = 3 ]
  grep -q 'the receipt is incomplete' err
fi
