#!/bin/sh
# Runs the built program on large scripts, over a network that loses and repeats packets.
set -e

# Takes the exit code and the number of deadlocked processes to expect from the file called script.
# It may also take an option.
check() {
  code=0
  "$PROGRAM" script --loss 10 --repeat 10 $3 > out || code=$?
  named=$(awk '/ short: / { count++ } END { print count + 0 }' out)
  if [ "$code $named" != "$1 $2" ]; then
    echo "expected exit code $1 and $2 deadlocked, but got $code and $named"
    exit 1
  fi
}

# Writes a ring of $1 processes, where each from number $2 on needs two of the next three.
ring() {
  awk -v size="$1" -v first="$2" 'BEGIN {
    for (i = first; i < size; i++)
      printf "request p%d 2 of p%d p%d p%d\n", i, (i + 1) % size, (i + 2) % size, (i + 3) % size
  }' > script
}

# Two running processes free the whole ring, and one frees nobody.
ring 20000 2
check 0 0
ring 20000 1
echo 'investigate p1' >> script
check 1 19999

# A hundred investigations at once.
ring 100 0
seq 0 99 | sed 's/^/investigate p/' >> script
check 1 10000

# 20,000 investigations, each held up by a cut of its own, and one of everyone that meets them all.
awk 'BEGIN {
  for (i = 0; i < 20000; i++)
    printf "request p%d 1 of q%d\ncut p%d q%d\ninvestigate p%d\n", i, i, i, i, i
  print "investigate"
}' > script
check 3 0
links=$(grep -c ' is cut$' out)
if [ "$links" != 40000 ]; then
  echo "expected 40000 cut links, but got $links"
  exit 1
fi

# One process asks 20,000 helpers, which all wait for it.
awk 'BEGIN {
  for (i = 0; i < 20000; i++) printf "request p%d 1 of hub\n", i
  printf "request hub 2 of"
  for (i = 0; i < 20000; i++) printf " p%d", i
}' > script
check 1 20001

# Takes the number of cores and of victims to expect in the last output.
check_way_out() {
  found=$(awk -F, '/^  core:/ { cores++ } /^  (way out|aborted):/ { victims += NF }
    END { print cores + 0, victims + 0 }' out)
  if [ "$found" != "$1 $2" ]; then
    echo "expected $1 cores and $2 victims, but got $found"
    exit 1
  fi
}

# One large core with few victims.
ring 20000 0
check 1 20000 --explain
check_way_out 1 2

# The same with everyone protected, each on a line of its own, so that two are victims all the same.
seq 0 19999 | sed 's/^/protect p/' >> script
check 1 20000 --explain
check_way_out 1 2
victims=$(sed -n 's/^  way out: abort //p' out)
if [ "$(tail -n 1 out)" != "  despite protection: $victims" ]; then
  echo "the protected victims weren't listed"
  exit 1
fi

# A protected hub that needs all of 20,000 helpers, so that each of those is a victim in its place.
awk 'BEGIN {
  print "protect hub"
  for (i = 0; i < 20000; i++) printf "request p%d 1 of hub\n", i
  printf "request hub 20000 of"
  for (i = 0; i < 20000; i++) printf " p%d", i
}' > script
check 1 20001 --explain
check_way_out 1 20000

# Many small cores, and a long chain that waits for every other one. That's the slowest kind to
# explain, since the chain is freed again for each of the rest.
awk 'BEGIN {
  for (i = 0; i < 10000; i++) printf "request q%d 1 of q%d\n", i, i
  for (i = 0; i < 9999; i++) printf "request p%d 1 of p%d\n", i, i + 1
  printf "request p9999 5000 of"
  for (i = 0; i < 10000; i += 2) printf " q%d", i
}' > script
check 1 20000 --explain
check_way_out 10000 10000

# 20,000 deadlocks, each resolved as it forms, so that none is left at the end.
awk 'BEGIN {
  for (i = 0; i < 20000; i++)
    printf "request p%d 1 of q%d\nrequest q%d 1 of p%d\nresolve p%d\n", i, i, i, i, i
  print "investigate"
}' > script
check 1 40000
check_way_out 20000 20000

# The same with one of each pair protected, on one line at the end.
awk 'BEGIN { printf "protect"; for (i = 0; i < 20000; i++) printf " q%d", i }' >> script
check 1 40000
check_way_out 20000 20000
if grep -q '^  aborted: q' out; then
  echo "a protected process was aborted"
  exit 1
fi

# 20,000 rounds of cutting and healing one link. Takes the lines that come before each heal, and the
# number of verdicts to expect.
check_flapping() {
  awk -v lines="$1" 'BEGIN {
    for (i = 0; i < 20000; i++)
      printf "cut a d\nrequest a 2 of b c d\ngrant b to a\ngrant c to a\n%s\nheal a d\n", lines
  }' > script
  check 0 0
  verdicts=$(grep -c ': no deadlock$' out)
  if [ "$verdicts" != "$2" ]; then
    echo "expected $2 verdicts, but got $verdicts"
    exit 1
  fi
}

check_flapping 'investigate a' 20000
check_flapping 'investigate a\nwait' 20000
check_flapping '' 1
