#!/bin/sh
# Runs the built program on a tray that's too large to finish, with a card and without.
set -eu
menu="$(dirname "$0")/../examples/esperanza.menu"

centavos_in() { sed -n 's/^TOTAL//p' "$1" | tr -d ' $,.'; }

echo '170 oreja, 290 bolillo, 180 garibaldi, 70 cuernito, 300 café' > tray
"$PROGRAM" "$menu" tray > stranger
"$PROGRAM" "$menu" tray --card '2 stamp' > regular
echo "without a card: $(centavos_in stranger), and with one: $(centavos_in regular)"
[ "$(centavos_in stranger)" -le 1342500 ]
[ "$(centavos_in regular)" -le "$(centavos_in stranger)" ]
grep -qx 'Search not finished after 1,000,000 steps: a cheaper receipt may exist.' regular
