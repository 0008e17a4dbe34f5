#!/bin/sh
# Runs the built program on large trays, and checks the receipts as they're printed.
set -eu
menu="$(dirname "$0")/../examples/esperanza.menu"

# Prints a tray of this many pieces, one on each line, going around the menu.
tray_of() {
  sed -n 's/^piece \(.*\):.*/\1/p' "$menu" |
    awk -v size="$1" '{ names[NR - 1] = $0 } END { for (i = 0; i < size; i++) print names[i % NR] }'
}

# The receipt in `out` has to list just the pieces in `tray`, and its lines have to add up.
check_receipt() {
  awk '
    function centavos(amount) { gsub(/[$,.]/, "", amount); return amount + 0 }
    FILENAME == "tray" { pieces[$0]++; next }
    /^$/ { is_summary = 1 }
    !is_summary && /\$/ { sum += centavos($NF) }
    !is_summary && /^ *[0-9]/ {
      name = $0
      sub(/^ *[0-9]+ /, "", name)
      sub(/(,| +\$).*/, "", name)
      pieces[name] -= $1
    }
    /^At ordinary prices/ { ordinary = centavos($NF) }
    /^TOTAL/ { total = centavos($NF) }
    END {
      for (name in pieces) if (pieces[name] != 0) { print name " is miscounted"; exit 1 }
      if (sum != total || total >= ordinary) { print "the total is wrong"; exit 1 }
    }
  ' tray out
}

# No use of a deal in `out` may spend a token before it's held. The card had this many of each.
check_tokens() {
  awk -v brought="$1" '
    /^  \((spends|earns) / {
      name = $0
      sub(/^  [^ ]+ [0-9]+ /, "", name)
      if ($1 == "(earns") earned[name] = $2; else spent[name] = $2
    }
    /^ / { next }
    {
      for (use = 0; use < times; use++) {
        for (name in spent) {
          net[name] -= spent[name] / times
          if (brought + net[name] < 0) { print "the entry above line " NR " spends too much"; exit 1 }
        }
        for (name in earned) net[name] += earned[name] / times
      }
      split("", spent); split("", earned)
      times = match($0, /\([0-9]+ times\)/) ? substr($0, RSTART + 1) + 0 : 1
    }
  ' out
}

tray_of 40 > tray
"$PROGRAM" "$menu" tray --card '9 stamp' > out
check_receipt
grep -q '^Search finished' out

tray_of 200 > tray
"$PROGRAM" "$menu" tray > out
check_receipt
check_tokens 0
grep -q '^Search finished' out

tray_of 1000000 > tray
"$PROGRAM" "$menu" tray > out
check_receipt
check_tokens 0
grep -q '^Search not finished after 1,000,000 steps' out

# The fullest card, on the same tray.
"$PROGRAM" "$menu" tray --card '1000000 stamp, 1000000 gold star' > out
check_receipt
check_tokens 1000000
stamps=$(awk '/^  \(earns [0-9]+ stamp/ { n += $2 } /^  \(spends [0-9]+ stamp/ { n -= $2 }
  END { print 1000000 + n }' out)
grep -q "^Card after: $stamps stamp, " out

# The most tokens that a tray can earn.
printf 'piece roll: 1\ntoken stamp: kept\ndeal Each\ntake roll\nearn 1000000 stamp\n' > rich.menu
echo '1000000 roll' | "$PROGRAM" rich.menu --card '1000000 stamp' > out
grep -qx '  (earns 1000000000000 stamp)' out
grep -qx 'Card after: 1000001000000 stamp' out
grep -q '^Search finished' out

# The highest price on the fullest tray, with the deepest search that there can be.
printf 'piece gold: 999999999.99\ndeal Each\ntake gold: 1%% off\n' > dear.menu
echo '1000000 gold' | "$PROGRAM" dear.menu > out
grep -q '^Each (1000000 times)  *\$989,999,999,990,000.00$' out
grep -q '^TOTAL  *\$989,999,999,990,000.00$' out
grep -q '^Search finished' out
echo '1000000 gold' | "$PROGRAM" dear.menu --steps 999999 > out
grep -q '^Search not finished after 999,999 steps' out

# The fullest tray in a thousand parts, each with a token of its own.
awk 'BEGIN {
  for (i = 0; i < 1000; i++) {
    printf "piece p%d: 10\ntoken t%d\ndeal Each\ntake p%d: 10%% off\nearn t%d\n", i, i, i, i
    print "1000 p" i > "tray"
  }
}' > parts.menu
"$PROGRAM" parts.menu tray > out
grep -q '^TOTAL  *\$9,000,000.00$' out
grep -q '^Search finished' out

# The same, where each part borrows its one token again and again.
awk 'BEGIN {
  for (i = 0; i < 1000; i++) {
    printf "piece p%d: 10\ntoken t%d\ndeal Join\ntake p%d\nearn t%d\nlimit 1\n", i, i, i, i
    printf "deal Member\nspend t%d\ntake p%d: 10%% off\nearn t%d\n", i, i, i
  }
}' > members.menu
"$PROGRAM" members.menu tray --steps 3000000 > out
check_tokens 0
[ "$(grep -c '^Member' out)" = 1000 ]
[ "$(grep -c '^Member (999 times)' out)" = 1000 ]
grep -q '^TOTAL  *\$9,001,000.00$' out

# The same, where the one token that all the deals ask for is on the card.
awk 'BEGIN {
  print "token member: kept"
  for (i = 0; i < 1000; i++) {
    printf "piece p%d: 10\ndeal Member\nspend member\ntake p%d: 10%% off\nearn member\n", i, i
  }
}' > club.menu
"$PROGRAM" club.menu tray --card member > out
check_tokens 1
[ "$(grep -c '^Member (1000 times)' out)" = 1000 ]
grep -q '^Search finished' out

# Two deals that have to take turns, so that no uses can be together.
printf 'piece roll: 10\ntoken sun: kept\ntoken moon: kept\n' > turns.menu
printf 'deal Day\nspend sun\ntake roll: free\nearn moon\n' >> turns.menu
printf 'deal Night\nspend moon\ntake roll: free\nearn sun\n' >> turns.menu
echo '1000000 roll' | "$PROGRAM" turns.menu --card sun --steps 3000000 > out
check_tokens 1
[ "$(grep -c '^Night' out)" = 500000 ]
grep -q '^TOTAL  *\$0.00$' out
