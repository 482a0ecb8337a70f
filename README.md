# Waiting for Any Two

A deadlock detector for processes that need only some of the replies that they asked for, where a
circle of waits may be harmless. It plays a script on simulated nodes, over a network that can lose,
repeat and reorder packets, and names the deadlocked processes.

    $ stet build -o tmp/anytwo
    $ cat examples/harmless-circle.txt
    # web and auth wait for each other, but cache and db are enough for web.
    request web 2 of auth cache db
    request auth 1 of web
    investigate web
    wait

    # Now cache joins the circle, and db alone isn't enough.
    request cache 2 of web auth
    investigate web
    $ tmp/anytwo examples/harmless-circle.txt --loss 30 --repeat 30
    investigation by web (line 4): no deadlock
    investigation by web (line 9): 3 processes deadlocked
      web is 1 reply short: it needs 2 of 3, and 2 can never come
      auth is 1 reply short: it needs 1 of 1, and 1 can never come
      cache is 2 replies short: it needs 2 of 2, and 2 can never come

With no file, it reads standard input. `--loss` and `--repeat` are percentages of packets, `--seed`
picks another run, and `--trace` prints every packet. It exits with 1 if any investigation found a
deadlock, or else with 3 if any gave no verdict, or else with 0. An error exits with 2.

## Scripts

| Line | Meaning |
|-|-|
| `request a 2 of b c d` | a blocks until any two of b, c and d have granted. |
| `grant b to a` | b grants the latest request that a made of it. |
| `grant b to a delay 500` | The same, but the grant is in transit for 500 more ticks. |
| `investigate a` | a investigates itself and all that it waits for, however indirectly. |
| `investigate` | A monitor investigates everyone. A script with no investigation gets this as a last line. |
| `wait 50` | 50 ticks pass. A packet takes from 1 to 10, and a repeat up to 100. |
| `wait` | Time passes until nothing more can be delivered, as it does when the script ends. |
| `cut a b`, `heal a b` | Every packet that's sent between a and b is lost, until the link heals. |

A process exists once it's named, and `#` begins a comment. Lines take no time, so an investigation
overlaps the lines after it unless you `wait`. But a blocked process can't request or grant, and a
helper can't grant a request before it arrives, so such a line waits for as long as it has to.

## How it works

The method is Bracha and Toueg's. A node freezes a view of its request, and of the grants that it
has sent, when an investigation first reaches it. Blocked nodes *notify* their helpers. A helper
sends a *pretend grant* if it has really granted, or once it could proceed itself. When every probe
is answered, the initiator *polls* the same nodes, and those that are still short *report* to it.

The rules that a node follows are in src/node.stet, which builds on process.stet (real grants),
tally.stet (pretend grants) and participant.stet (replies to probes). None of those knows that the
network is simulated.

## What's proved

These hold for one investigation, among any number of processes with any frozen views, however its
probes and replies are lost, repeated or reordered. src/proof/ proves them of the program's own
tallies and participants.

- A process that could gather enough grants, going by the frozen views, is never named. A grant
  counts once its helper's view has it as sent, and each helper counts once.
- A verdict names each process that's deadlocked in those views, if it's the initiator or the
  initiator waits for it, however indirectly. It has the exact number of replies that can never come.
- There's no verdict while any process has an unanswered probe.

It's also proved that a packet changes no investigation but the one that it names, that a helper
records a grant as it makes it, and that a grant for an earlier request doesn't count for a new one.

## What's only tested

- That a verdict does come, when every link lets something through.
- That views frozen at different moments give a true verdict about the running processes, and that
  overlapping investigations each start from their own view. Random histories are compared with a
  plain model after every step.
- Reading scripts, the simulated network and the printed output. test/large.sh runs 20,000 processes.

That a blocked process neither requests nor grants is checked on every call.
