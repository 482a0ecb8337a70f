# Notes

## Rules that must always hold
1. A process that could gather enough grants is never declared deadlocked, even in a circle of
   waits. Each named process is really deadlocked when its verdict is given, and stays so until the
   next abort, whatever was aborted earlier. So nobody is aborted while a verdict is still to come.
2. A verdict names every process that it reached and that was deadlocked when the investigation
   began. It counts every reply that could never come by then, and none that can still come. A
   `from` line lists exactly those that are counted.
3. A grant counts once it's in transit, even if its sender is then aborted. One for an abandoned
   request counts for nothing.
4. Each helper counts once, however often its grant is sent or delivered.
5. Simultaneous investigations never share tallies.
6. An investigation with an unanswered probe gives no verdict.
7. Lost and repeated messages never stop a verdict, as long as each link lets something through. So
   unless every packet is lost, each "no verdict" names at least one cut link. It names only links
   that hold up that very investigation.
8. An explanation comes from that investigation's reports alone, and takes no extra packets.
9. Aborting the victims leaves none of the named processes deadlocked, and no victim could have been
   spared. A process outside every core is never a victim.
10. A protected process is a victim only if it's in a deadlock of protected processes alone, which
    would last even if every other process were aborted, and then the output says so. Protection
    covers the whole script, and changes nothing but the victims and that warning.
11. Every request is followed by an investigation, typed or added.
12. There's never an answer about a process that no request names.
13. No word is cut short. It's read whole, refused whole, or is part of a comment.

## Other rules

### Requests and grants
- A request needs from one to all of its helpers, and can't list one twice. It may list the process
  that makes it.
- A repeated grant counts when its first copy arrives. One for a request that's over is allowed and
  changes nothing.
- A running process is assumed to grant in the end, even a request that hasn't reached it yet.
- An abort sends no packet, and the abandoned request is still resent until it's confirmed.

### The network
- Real requests and grants can be lost, repeated or overtaken too, and are resent until they're
  confirmed. So a grant that's sent over a cut link counts as in transit, and arrives once the link
  has healed and its delay is over.
- A cut doesn't stop a packet that's already on its way, but does stop its resend. So with `--loss`,
  granting a request that was sent just before a cut may be an error.
- The monitor's links can't be cut, but they lose and repeat packets like any other.

### Verdicts
- A helper whose grant is still in transit is probed too, so a deadlock behind it is named.
- An investigation never times out. "No verdict" means that nothing more can get through, and lists
  the processes that owe the initiator a reply. The cut links under it may be further along.
- With `--loss 100`, a link that ends up cut is listed even if the probe was lost before the cut.
- Investigations are printed in script order, and processes in the order that they're first named.
  Cut links go by that order too: within a line, and then by their first and second process.

### Errors
- Lines end with LF or CR LF. Any other line break between two words is an error, even in a comment.
- Only one error is reported: the first line that can't be read, or else the first that can't run.
  A name that no request has is of the second kind, so a refused grant above it comes first. Within
  a line, the name is checked before any waiting. A word that can't be a name, such as `or` or
  `db#1`, is of the first kind, in any line.
