# Reviews

## 2027-01-08, at 0a45987

**No bug was found.** Two of README.md's cost figures are too low, and some gaps are for the owner
to decide. In the scripts below, `/` separates lines.

### What was tried
- 40,000 random scripts of up to 14 processes, against a model written for this review. They used
  every kind of line, with overlapping investigations, up to 60% loss and up to 100% repeats. The
  named processes, their counts, the `from` lines, cores, victims and exit codes all agreed with it,
  and the listed cuts agreed with the trace.
- Odd input: an empty script, a byte order mark, CR and CR LF, UTF-16, invisible characters,
  keywords as names, the largest numbers, a script given twice, and the command's own output.
- A missing file, a folder, closed input and output, a full disk, and 99% and 100% loss.
- Large scripts: a ring of 200,000, a request with 100,000 helpers, 50,000 resolves, a quorum lock
  with 20,000 clients, and random tangles of 20,000 with up to 20 helpers each. Each took at most
  12 s, with or without `--explain`.

### Gaps for the owner to decide
Each was seen, and follows from what README.md or NOTES.md says. The likeliest to hurt come first.

1. **A `resolve` can abort a protected process, with no warning.**
   `request a 1 of b / request b 1 of a / protect a b / resolve` ends with `aborted: b`. This is
   NOTES.md's open question. Should the output at least say that b was protected?
2. **A script can end deadlocked and exit with 0.** `request a 1 of b / resolve / request b 1 of a`
   prints only "no deadlock", since any `investigate` or `resolve` line takes the place of the final
   investigation. Without that line, it exits with 1. Should later requests be checked too?
3. **A typo in a request hides a deadlock.** `request web 1 of auth / request auth 1 of wbe` prints
   "no deadlock". So do two encodings of one name that have no combining mark, such as the Korean
   U+AC00 and U+1100 U+1161, though they look the same.
4. **A `#` inside a name cuts the line short.** `request web 1 of web#2` is read as web waiting for
   itself, and so web is named as deadlocked. Other punctuation there is refused. Should this be?
5. **The seed can decide whether a `resolve` aborts anyone, even with no losses.**
   `request a 1 of b / request b 1 of c / grant c to b / request c 1 of d / request d 1 of c /
   resolve a` printed "no deadlock" on 56 of the seeds from 1 to 100, and aborted d on the rest. It
   depends on whether c's grant gets to b before the probe does.
6. **A way out can be out of date before its verdict is given.** With `--explain`,
   `request a 2 of b c / request b 1 of a / investigate a / wait 20 / request c 1 of a` says
   `way out: abort b`. After `abort b`, a is still deadlocked, with c.
7. **With losses, the seed can decide whether a script is an error.** With `--loss 30`,
   `request a 1 of b / cut a b / grant b to a` exited with 2 on 29 of those seeds, and else with 3.

### Costs beyond README.md's figures
- **Memory.** It gives 350 MB for 400 investigations of 800 processes with one helper each, and
  500 MB with three. That held on a ring, with a `wait` after each `investigate p0`. But 400 plain
  `investigate` lines with no waits took 900 MB and 1,440 MB.
- **Explaining.** It says that 20,000 processes add up to about two seconds, as they did on the
  tangles above. This contrived script added 7 s: q0 to q9999 each wait for themselves, p0 needs all
  the even ones, and p1 to p9999 each need one of 20 earlier p's, drawn at random. With 100,000
  processes and three helpers each, it took 111 s, against 8 s unexplained. That's the worst case
  that README.md names. A random tangle of 100,000 took 43 s, against 8 s.
