# Notes

## Open questions
None.

## Rules that must always hold
1. A process that could gather enough grants is never declared deadlocked, even in a circle of waits.
2. A verdict names every process that it reached and that was deadlocked when the investigation
   began. It counts every reply that could never come by then, and none that can still come.
3. A grant that's already in transit counts.
4. Each helper counts once, however often its grant is sent or delivered.
5. Simultaneous investigations never share tallies.
6. An investigation with an unanswered probe gives no verdict.
7. Lost and repeated messages never stop a verdict, as long as each link lets something through.
8. There's never an answer about a process that no request names.
9. Unless every packet is lost, each "no verdict" names at least one cut link. It names only links
   that hold up that very investigation.
10. Aborting the victims leaves none of the named processes deadlocked, and no victim could have
    been spared. A process outside every core is never a victim.
11. Whatever was aborted earlier, each named process is really deadlocked when its verdict is given,
    and stays so until the next abort. So nobody is aborted while an investigation has no verdict.
12. A `from` line lists exactly the replies that are counted above it.
13. An explanation comes from that investigation's reports alone, and takes no extra packets.
14. A grant for an abandoned request counts for nothing. Those that an aborted process sent still do.
15. Protection affects only the choice of victims, and the warning of rule 19. It covers the whole
    script, and its line takes no time, sends nothing and doesn't count for the order of names.
16. A protected process is a victim only if it's in a deadlock of protected processes alone, which
    would last even if every other process were aborted.
17. Every request is followed by an investigation, typed or added.
18. No word is cut short. It's read whole, refused whole, or is part of a comment.
19. No protected process is a victim without the output saying so.

## Other rules
- A deadlocked process gets both numbers: how many replies short it is, and how many can never come.
- Real requests and grants can be lost, repeated or overtaken too, and are resent until they're
  confirmed. So a grant that was sent counts as in transit, even while its link is cut.
- A view is frozen when the first probe comes, since a real node can do no better. So while requests
  or grants overlap an investigation, the seed and the losses can change who is named and by how
  many replies. With no cuts, a `wait` on each side of the line gives one answer.
- Nodes keep finished investigations until the run ends, so that a late repeat can't restart one.
- A running process is assumed to grant in the end, even a request that hasn't reached it yet.
- "No deadlock" is about the processes that the investigation reached, at the time it began. A
  deadlock that forms while it runs may or may not be named, depending on the seed.
- A helper whose grant is still in transit is probed too, so a deadlock behind it is named.
- A grant that's sent over a cut link arrives once the link has healed and its delay is over.
- A cut doesn't stop a packet that's already on its way, but does stop its resend. So with `--loss`,
  granting a request that was sent just before a cut may be an error.
- A request needs from one to all of its helpers, and can't list one twice. It may list the process
  that makes it, which can't grant until it's running again.
- A repeated grant counts once, when its first copy arrives. One for a request that's over is
  allowed and changes nothing.
- Lines end with LF or CR LF. Any other line break between two words is an error, even in a comment.
- A line that could never run is an error, and then no verdict or trace is printed.
- Only one error is reported: the first line that can't be read, or else the first that can't run.
  A name that no request has is of the second kind, so a refused grant above it comes first. Within
  a line, the name is checked before any waiting. A word that can't be a name, such as `or` or
  `db#1`, is of the first kind, in any line.
- A way out is for the deadlock that the verdict describes. A request that's made after the
  `investigate` line may call for more victims. No line overlaps a `resolve`, so its own are enough.
- An `abort` line prints nothing, even for a protected process. The script chose it, so it's no
  victim.
- An abort sends no packet, and the abandoned request is still resent until it's confirmed.
- Granting an abandoned request that can't reach its helper is an error, as for any other request.
- Once an aborted process asks a helper again, that helper's `grant` lines answer the new request.
- An `abort` or a `resolve` can't wait for a `heal` that's further down the script. If a `resolve`
  can't finish, the error gives its own line, unless an earlier investigation can't either.
- An investigation never times out. "No verdict" means that nothing more can get through, and lists
  the processes that owe the initiator a reply. The cut links under it may be further along.
- With `--loss 100`, a link that ends up cut is listed even if the probe was lost before the cut.
- The monitor's links can't be cut, but they lose and repeat packets like any other.
- Investigations are printed in script order, and processes in the order that they're first named.
  Cut links go by that order too: within a line, and then by their first and second process.
