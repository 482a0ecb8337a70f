# Notes

## Open questions
- "How many replies each can never get" has two readings. A process that needs two of three, where
  two helpers are stuck, is one reply short, and two replies can never come. The command prints both
  numbers.
- "Probes and replies may be lost or repeated" may or may not cover real requests and grants. Here
  every message can be lost, repeated or overtaken, and its sender repeats it until it's confirmed.
  So a grant that was sent counts as in transit, even while its link is cut.

## Rules that must always hold
1. A process that could gather enough grants is never declared deadlocked, even in a circle of waits.
2. A verdict names every process that it reached and that was deadlocked when the investigation
   began, with the number of replies that it can never get.
3. A grant that's already in transit counts.
4. Each helper counts once, however often its grant is sent or delivered.
5. Simultaneous investigations never share tallies.
6. An investigation with an unanswered probe gives no verdict.
7. Lost and repeated messages only delay a verdict, as long as each link lets something through.
