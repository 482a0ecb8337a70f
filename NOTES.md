# Notes

## Open questions
- "How many replies each can never get" has two readings. A process that needs two of three, where
  two helpers are stuck, is one reply short, and two replies can never come. The command prints both
  numbers.
- "Probes and replies may be lost or repeated" may or may not cover real requests and grants. Here
  every message can be lost, repeated or overtaken, and its sender repeats it until it's confirmed.
  So a grant that was sent counts as in transit, even while its link is cut.
- Should all views be frozen at the `investigate` line? Each is frozen when the first probe comes,
  so while requests or grants overlap an investigation, the seed and the losses can change who is
  named and by how many replies. With no cuts, a `wait` on each side of the line gives one answer.
- Should nodes forget finished investigations? They keep each until the run ends, so that a late
  repeat can't start it again. That's about 1 KB for each process that it reached, or more if it has
  many helpers. Forgetting would take a third wave of probes.

## Rules that must always hold
1. A process that could gather enough grants is never declared deadlocked, even in a circle of waits.
2. A verdict names every process that it reached and that was deadlocked when the investigation
   began. It counts every reply that could never come by then, and none that can still come.
3. A grant that's already in transit counts.
4. Each helper counts once, however often its grant is sent or delivered.
5. Simultaneous investigations never share tallies.
6. An investigation with an unanswered probe gives no verdict.
7. Lost and repeated messages never stop a verdict, as long as each link lets something through.
8. There's never an answer about a process that no request names.
9. Unless every packet is lost, each "no verdict" names at least one cut link. It names only links
   that hold up that very investigation.

## Other rules
- A running process is assumed to grant in the end, even a request that hasn't reached it yet.
- "No deadlock" is about the processes that the investigation reached, at the time it began. A
  deadlock that forms while it runs may or may not be named, depending on the seed.
- A helper whose grant is still in transit is probed too, so a deadlock behind it is named.
- A grant that's sent over a cut link arrives once the link has healed and its delay is over.
- A cut doesn't stop a packet that's already on its way, but does stop its resend. So with `--loss`,
  granting a request that was sent just before a cut may be an error.
- A deadlocked process reports straight to the initiator, so a cut between those two holds up the
  verdict even if neither has asked the other.
- A request needs from one to all of its helpers, and can't list one twice. It may list the process
  that makes it, which can't grant until it's running again.
- A repeated grant counts once, when its first copy arrives. One for a request that's over is
  allowed and changes nothing.
- Lines end with LF or CR LF. Any other line break between two words is an error, even in a comment.
- A line that could never run is an error, and then no verdict or trace is printed.
- Only one error is reported: the first line that can't be read, or else the first that can't run.
  A name that no request has is of the second kind, so a refused grant above it comes first.
- An investigation never times out. "No verdict" means that nothing more can get through, and lists
  the processes that owe the initiator a reply. The cut links under it may be further along.
- With `--loss 100`, a link that ends up cut is listed even if the probe was lost before the cut.
- The monitor's links can't be cut, but they lose and repeat packets like any other.
- Names are case-sensitive, and are made of letters, digits, `_`, `-` and `.`.
- Investigations are printed in script order, and processes in the order that they're first named.
  Cut links go by that order too: within a line, and then by their first and second process.
