#!/bin/sh
# Runs the built demo on large diagrams of the shapes whose time would grow faster than their text
# and their result if a shortcut in the package were lost. Each takes a second or two of CPU time,
# and would then take minutes, so the limit can be far from both.
set -eu

work=$(mktemp -d)
trap 'rm -rf "$work"' EXIT
stet build demo/main.stet -o "$work/demo"

# Prints COUNT copies of some lines, which semicolons separate. Each @ becomes the copy's number.
lines() {
  awk -v count="$1" -v text="$2" 'BEGIN {
    gsub(/; /, "\n", text)
    pieces = split(text, piece, "@")
    for (n = 0; n < count; n++) {
      for (i = 1; i < pieces; i++) printf "%s%d", piece[i], n
      print piece[pieces]
    }
  }'
}

# Expects the diagram on standard input to be checked in time, and to get this many warnings.
check() {
  cat > "$work/in.seq"
  if ! (ulimit -t 20; "$work/demo" "$work/in.seq" > "$work/out"); then
    echo "$1: failed, or took more than 20 s of CPU time" >&2
    exit 1
  fi

  found=$(grep -c '^warning' "$work/out" || true)
  if [ "$found" -ne "$2" ]; then
    echo "$1: expected $2 warnings, but got $found" >&2
    exit 1
  fi
}

# Expects the diagram on standard input to be refused in time, with an error that has this text.
refuse() {
  cat > "$work/in.seq"
  status=0
  (ulimit -t 20; "$work/demo" "$work/in.seq" > /dev/null 2> "$work/error") || status=$?
  if [ "$status" -ne 1 ] || ! grep -qF "$2" "$work/error"; then
    echo "$1: wasn't refused with \"$2\" within 20 s of CPU time" >&2
    exit 1
  fi
}

n=200000

{ lines 500000 'A -> B'; lines 500000 'B --> A'; } | check "a million lines" 0

# No reply or deactivation may pay for the uneven blocks above it, apart from the calls it lists.
{ echo 'A -> B'; lines $n 'opt; B --> A; end'; } | check "optional replies" $((2 * n))
{ echo 'A -> B'; lines $n 'opt; A -> B; end; B --> A'; } | check "answered optional calls" $((2 * n))
{
  echo 'activate A'
  lines 50000 'opt; destroy A; end'
  echo alt
  lines 50000 'opt; destroy A; end; deactivate A; else'
  echo end
} | check "optional destroys" 300001

# These two list millions of pairs.
lines 3000 'opt; A -> B; end; opt; B --> A; end' | check "optional calls and replies" 12000
{
  echo 'A -> B'
  lines 1500 'A -> B; opt; B --> A; B --> A; end'
  lines 1500 'opt; B --> A; end; opt; opt; A -> B; end; end'
} | check "scattered open calls" 12000

# No block may look at the calls that were open before it.
lines $n 'opt; A -> B; end' | check "optional calls" $((2 * n))
{ lines $n 'A -> B'; lines $n 'opt; A -> B; B --> A; end'; } | check "blocks over open calls" $n
{ lines $n 'A -> B'; lines $n 'par; A -> B; and; B --> A; end'; } | check "pars over open calls" $n

# No branch may pay for the participants or the branches that it has nothing to do with.
lines $n 'create P@; opt; A -> P@; P@ --> A; end; destroy P@' | check "many participants" 0
{ echo alt; lines $n 'A -> P@; P@ --> A; else'; echo end; } | check "many alternatives" 0
{ echo par; lines $n 'A -> B; and'; echo end; } | check "many parts" $n

# No break or stop may pay for the participants or the calls that the one before it has seen.
request='Client -> Server: get; activate Server; break no token; Server --> Client: 401'
request="$request; deactivate Server; end; Server --> Client: 200; deactivate Server"
lines 100000 "$request" | check "requests that are turned away" 0
for count in 5000 $n; do
  { lines $count 'A -> P@'; lines $count 'stop; end'; lines $count 'P@ --> A'; } |
    check "$count stops over many callees" $((2 * count))
done
{ echo loop; lines $n 'A -> P@'; lines $n 'break; end'; lines $n 'P@ --> A'; echo end; } |
  check "breaks over many callees" $((2 * n))
{ echo loop; lines $n 'destroy P@; opt; break; end; end; create P@'; echo end; } |
  check "breaks over many lifetimes" 0
{ lines $n 'A -> P@'; lines $n 'loop; break; end; end'; } | check "loops over many callees" $n
lines $n 'opt; A -> B; end; stop; end' | check "stops over optional calls" $((3 * n))

# No create may pay for the calls of its participant, whether they're open or were answered.
for count in 5000 $n; do
  { lines $count 'A -> P@'; lines $count 'destroy A; create A'; lines $count 'P@ --> A'; } |
    check "$count restarts over many callees" $count
done
{ lines $n 'A -> P@; P@ --> A'; lines $n 'opt; destroy A; create A; end'; } |
  check "restarts after many callees" 0

# No message may look back for its autonumber, or at the numbers above it.
lines 100000 'autonumber 1; autonumber 1@; A ->> B' | check "many autonumbers" 0
{ echo 'autonumber 1000000'; lines $n 'note over A'; lines $n 'A ->> B'; } |
  check "a distant autonumber" 0

# A name is composed before it's measured, and that has to put all of these accents in order.
{ printf 'A ->> a'; lines 1000000 "$(printf '\314\201\314\226')" | tr -d '\n'; } |
  refuse "many accents" "1:7: a name or an alias"

# The 12,000 replies would list 72 million places, so the work has to stop at the one that's refused.
{ lines 12000 'opt; A -> B; end'; lines 12000 'B --> A'; } |
  refuse "too many places" '36865:1: replies and deactivations'
{ lines $n 'opt; A -> B; end'; lines $n 'B --> A'; } |
  refuse "far too many places" '600051:1: replies and deactivations'
