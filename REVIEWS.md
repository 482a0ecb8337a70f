# Reviews

## 2027-01-08, at 0a45987

**No bug was found.** Two of README.md's cost figures are too low, and some gaps are for the owner
to decide. In the scripts below, `/` separates lines.

### What was tried
- 40,000 random scripts of up to 14 processes, against a model written for this review. They used
  every kind of line, with overlapping investigations, up to 60% loss and up to 100% repeats. The
  named processes, their counts, the `from` lines, cores, victims and exit codes all agreed with it,
  and the listed cuts agreed with the trace.
- Odd input: an empty script, a byte order mark, CR and CR LF, UTF-16, invisible characters,
  keywords as names, the largest numbers, a script given twice, and the command's own output.
- A missing file, a folder, closed input and output, a full disk, and 99% and 100% loss.
- Large scripts: a ring of 200,000, a request with 100,000 helpers, 50,000 resolves, a quorum lock
  with 20,000 clients, and random tangles of 20,000 with up to 20 helpers each. Each took at most
  12 s, with or without `--explain`.

### Gaps for the owner to decide
Each was seen, and follows from what README.md or NOTES.md says. The likeliest to hurt come first.

1. **A `resolve` can abort a protected process, with no warning.**
   `request a 1 of b / request b 1 of a / protect a b / resolve` ends with `aborted: b`. This is
   NOTES.md's open question. Should the output at least say that b was protected?
2. **A script can end deadlocked and exit with 0.** `request a 1 of b / resolve / request b 1 of a`
   prints only "no deadlock", since any `investigate` or `resolve` line takes the place of the final
   investigation. Without that line, it exits with 1. Should later requests be checked too?
3. **A typo in a request hides a deadlock.** `request web 1 of auth / request auth 1 of wbe` prints
   "no deadlock". So do two encodings of one name that have no combining mark, such as the Korean
   U+AC00 and U+1100 U+1161, though they look the same.
4. **A `#` inside a name cuts the line short.** `request web 1 of web#2` is read as web waiting for
   itself, and so web is named as deadlocked. Other punctuation there is refused. Should this be?
5. **The seed can decide whether a `resolve` aborts anyone, even with no losses.**
   `request a 1 of b / request b 1 of c / grant c to b / request c 1 of d / request d 1 of c /
   resolve a` printed "no deadlock" on 56 of the seeds from 1 to 100, and aborted d on the rest. It
   depends on whether c's grant gets to b before the probe does.
6. **A way out can be out of date before its verdict is given.** With `--explain`,
   `request a 2 of b c / request b 1 of a / investigate a / wait 20 / request c 1 of a` says
   `way out: abort b`. After `abort b`, a is still deadlocked, with c.
7. **With losses, the seed can decide whether a script is an error.** With `--loss 30`,
   `request a 1 of b / cut a b / grant b to a` exited with 2 on 29 of those seeds, and else with 3.

### Costs beyond README.md's figures
- **Memory.** It gives 350 MB for 400 investigations of 800 processes with one helper each, and
  500 MB with three. That held on a ring, with a `wait` after each `investigate p0`. But 400 plain
  `investigate` lines with no waits took 900 MB and 1,440 MB.
- **Explaining.** It says that 20,000 processes add up to about two seconds, as they did on the
  tangles above. This contrived script added 7 s: q0 to q9999 each wait for themselves, p0 needs all
  the even ones, and p1 to p9999 each need one of 20 earlier p's, drawn at random. With 100,000
  processes and three helpers each, it took 111 s, against 8 s unexplained. That's the worst case
  that README.md names. A random tangle of 100,000 took 43 s, against 8 s.

## 2027-01-08, at e814b73

A second review, which looked where the one above didn't. **It found one bug, a slowdown,** and no
wrong verdict.

### Bug: cutting and healing one link over and over takes time by the square
Four processes, where one of three helpers is out of reach in each of 20,000 rounds:

    awk 'BEGIN { for (i = 0; i < 20000; i++) {
      print "cut a d\nrequest a 2 of b c d\ngrant b to a\ngrant c to a"
      print "investigate a\nheal a d" } }' | tmp/main

- **The right answer** is 20,000 lines of "no deadlock", in seconds. With just the first `cut` and
  the last `heal`, the same verdicts take 1.1 s. With `wait 1` after each `heal`, they take 1.3 s.
  README.md gives no cost for a `heal`.
- **The program** printed those lines after about two minutes (114 s and 130 s). 5,000 rounds took
  6 s, and 10,000 took 28 s. A `wait` before each `heal` doesn't help. Without the `investigate`
  lines, 16,000 rounds took 37 s. With `--trace`, 2,000 rounds print 4.1 million lines, against
  450,000 with the `wait 1`.

It takes a long, generated script to notice. The trace grows by the square too, so the owner may
have to weigh this against the tickets' rule that scripts keep their traces.

### What was tried
- 6,000 random scripts, with up to 85% loss. Their output, traces and errors matched those of the
  builds from before `protect` (fafdca6) or before `abort` (b01f73e). `--trace` changed no answer.
- The verdicts of those scripts, against their own traces. There was a verdict just when every probe
  had its reply, it named just those who had reported, and "no verdict" listed the right processes.
  With no cuts and a `wait` on each side of each investigation, two seeds always gave one answer.
- Scripts through links, a slow FIFO, a terminal, pipes that don't block and odd file names. Signals
  during the read, malformed options, control characters, and 300 MB of comments.
- Long histories of a few processes: 80,000 rounds, retries after `resolve`, or investigations at
  once. Explained grids, trees and dining philosophers of 80,000, the last also half protected, and
  632 processes that each ask all the rest. Each took at most 14 s.

### More gaps for the owner to decide
Each was seen, and follows from what README.md or NOTES.md says. The likeliest to hurt come first.

1. **A stray word in a request becomes a running helper, and hides a deadlock.**
   `request a 1 of b or c / request b 1 of a / request c 1 of a` prints "no deadlock", since `or`
   could grant. Without that word, all three are named. `and`, `delay 50` and `-- a remark` do the
   same. So does joining two scripts when the first has no final newline. Should the output list the
   helpers that no other line names?
2. **A late `grant` line counts for the waiter's next request.** `request a 2 of b c d /
   grant b to a / grant c to a / request a 1 of d / grant d to a / request d 1 of a` prints "no
   deadlock". If d's grant was its late reply to the first request, a and d are deadlocked. The same
   goes for a retry after `abort`. To say so, the grant has to stand above the new request. Should a
   `grant` be able to say which request it answers?
3. **A plain `resolve` or `investigate` pays for every process in the script,** even those that are
   named only further down. 2,000 rounds of `request pN 1 of qN / request qN 1 of pN / resolve`,
   just 6,000 lines, took 116 s and 6.8 GB. With `resolve pN`, they took 0.1 s and 20 MB. That's
   within README.md's 1 KB for each process reached, but is easy to run into.
4. **A script that goes on past a deadlock loses its verdicts.** `request a 1 of b /
   request b 1 of a / investigate / wait / grant a to b` prints only the error "a is still waiting
   for grants…", although line 3 had found the deadlock. Should the error mention that?
5. **One cut withholds the verdict on everyone.** `request a 1 of b / request b 1 of a /
   request x 1 of y / wait / cut x y` exits with 3, and says nothing of a and b.
6. **A `heal` that's followed at once by a `cut` releases nothing.** `request a 1 of b / wait /
   cut a b / grant b to a / heal a b / cut a b / request a 1 of c` is an error, since a never gets
   its grant. It runs with `wait 0` after the `heal`, or with the grant moved there.
