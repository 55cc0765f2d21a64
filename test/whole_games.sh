#!/bin/sh
# Plays coast 1 to its end on the built program, $PROGRAM, and then a very long game.
set -eu

{
  printf 'send\nsend\n'
  for crew in A B C D E F G; do
    for topic in landmarks dangers water; do echo "ask $crew about $topic"; done
  done
  cat <<'LINES'
same A2 C1
same A5 B1 C2 D1 F1 G1
same A7 D2
same A8 E1 F2
same A9 D3
same A10 C3
same A11 C4 E2 F3
same A12 G2
same A14 B2 C5 D4 E3 F4 G3
same A15 C6 E4 F5
same A16 C7 D5 E5
same A19 C8 E6 G4
same A20 E7
same B3 C9 D6 E8 G5
guide
send
LINES
} | "$PROGRAM" --coast 1 > won
grep -qF 'THE END (coast 1)' won || { cat won; exit 1; }

# Each round makes identifications that cross, so every command has something to report.
awk 'BEGIN {
  for (i = 0; i < 5000; i++) {
    printf "same A%d C%d B%d\nchart\nsend\nundo C%d\n", i % 20 + 1, i % 9 + 1, i % 3 + 1, i % 7 + 1
  }
  print "quit"
}' | "$PROGRAM" --coast 2 > long
grep -qF 'Refused:' long
grep -qF 'This was coast 2.' long

# The log's place is joined to the end of all seven accounts, so every estimate has to give way.
{
  printf 'send\nsend\n'
  printf 'same %s\n' 'A20 B1' 'B3 C1' 'C9 D1' 'D7 E1' 'E8 F1' 'F5 G1'
  awk 'BEGIN { for (i = 0; i < 5000; i++) print "same G6 L15\nchart\nsend\nhear L\nundo L15" }'
} | "$PROGRAM" --coast 1 > logged
[ "$(grep -cF '   15  ?         Oru Anqua (G6) = League 15 (L15)' logged)" -eq 5000 ]

# A very long line asks about each of its places once.
awk 'BEGIN { printf "same A5"; for (i = 0; i < 100000; i++) printf " B1 C2"; print "" }' \
  | "$PROGRAM" --coast 1 > asked
[ "$(grep -cF '"We found' asked)" -eq 3 ]

# A very long chain is one list, unless its very last link has two places.
chain() {
  awk -v end="$1" 'BEGIN {
    printf "same A5"
    for (i = 0; i < 100000; i++) printf " = Cape Punctual (B1) = C2"
    print end
  }' | "$PROGRAM" --coast 1
}
[ "$(chain '' | grep -cF 'Noted:')" -eq 2 ]
chain ' A2=C1' | grep -qF 'Give one pair at a time.'
