# Waiting for Any Two

This command finds deadlocks among processes that need only some of the replies that they asked for.
If a service waits for any two of three helpers, a circle of waits may be harmless, so it isn't
enough to look for one.

You write a script of who asks whom, and who replies. The command plays it on simulated nodes, over
a network that can lose, repeat and reorder packets. It names the deadlocked processes, and says how
many replies each can never get. It can also say whom to abort, and try that recovery.

## Running it

In a script, a *waiter* is a process that *requests* replies from its *helpers*. It's blocked until
enough of them *grant* the request. An *investigation* looks for a deadlock.

    $ stet build -o tmp/anytwo
    $ cat examples/harmless-circle.txt
    # web and auth wait for each other, but cache and db are enough for web.
    request web 2 of auth cache db
    request auth 1 of web
    investigate web
    wait

    # Now cache joins the circle, and db alone isn't enough.
    request cache 2 of web auth
    investigate web
    $ tmp/anytwo examples/harmless-circle.txt --loss 30 --repeat 30
    investigation by web (line 4): no deadlock
    investigation by web (line 9): 3 processes deadlocked
      web is 1 reply short: it needs 2 of 3, and 2 can never come
      auth is 1 reply short: it needs 1 of 1, and 1 can never come
      cache is 2 replies short: it needs 2 of 2, and 2 can never come

With no file, or with `-`, the command reads standard input.

| Option | Meaning |
|-|-|
| `--loss 30` | The network loses 30% of the packets. |
| `--repeat 30` | It delivers 30% of them twice. |
| `--seed 7` | This picks another run, with other delays, losses and repeats. |
| `--trace` | The command first prints each packet that's delivered or lost. |
| `--explain` | It says who causes each deadlock, and whom to abort. |

The command exits with 1 if any investigation found a deadlock, or else with 3 if any couldn't
finish, or else with 0. An error exits with 2.

## Scripts

| Line | Meaning |
|-|-|
| `request a 2 of b c d` | a blocks until any two of b, c and d have granted. |
| `grant b to a` | b grants the latest request that a made of it. |
| `grant b to a delay 500` | The same, but the grant is in transit for 500 more ticks. |
| `investigate a` | a investigates itself and all that it waits for, however indirectly. |
| `investigate` | A *monitor*, which is one more node, investigates everyone. |
| `wait 50` | 50 ticks pass. A packet takes from 1 to 10, and a repeat up to 100. |
| `wait` | Time passes until nothing more can be delivered, as it does when the script ends. |
| `cut a b`, `heal a b` | Every packet that's sent between a and b is lost, until the link heals. |
| `abort a` | a gives up its request, if it's blocked, and is running again. |
| `resolve a`, `resolve` | This investigates, and then aborts enough processes to end any deadlock that it found. Those are its *victims*. |
| `protect a b` | a and b are passed over as victims, throughout the script, if others will do. |

A script gets `investigate` as one more line if it has no `investigate` or `resolve` line, or has a
request below the last of those.

A `#` at the start of a word begins a comment. Anywhere else it's part of the word, so `db#1` is
refused.

Lines take no time, so an investigation overlaps the lines after it unless you `wait`. But a blocked
process can't request or grant, and a helper can't grant a request before it arrives, so such a line
waits for as long as it has to. If it could never run, that's an error, and nothing else is printed.

After a `heal`, the messages that the cut stopped are resent as soon as some line waits. So **a
`heal` that's followed at once by a `cut` of that link releases nothing,** unless a `wait` stands
between them. The trace may leave out resends that would only be lost on a cut link.

### Names

A process exists if some `request` line names it, earlier or later, as the waiter or as a helper.
Any other name in an `investigate`, `cut`, `heal`, `abort`, `resolve` or `protect` line is an error:

    anytwo: line 3: no request names A

Names are case-sensitive, and are made of letters, digits, `_`, `-` and `.`. A name with a combining
mark, as in many Hindi and Thai words, is refused, since two spellings that look alike would pass
for two processes.

`and`, `or`, `of` and `delay`, in any mix of capitals, can't be names, and nor can a word made only
of `_`, `-` and `.`:

    anytwo: line 1: "or" can't be a name

## How an investigation works

The method is Bracha and Toueg's. The node that begins an investigation is its *initiator*. The
investigation's messages are *probes*, each of which has to be answered, and they're resent until
they arrive. There are four kinds:

1. When the investigation first reaches a node, the node freezes a *view* of its request and of the
   grants that it has sent. If it's blocked, it *notifies* its helpers, which reaches them too.
2. A helper sends back a *pretend grant* if it has really granted, or once it could proceed itself.
3. When all of those probes are answered, the initiator *polls* the same nodes.
4. Each node that's still short of grants sends a *report* straight to the initiator.

Once the polls are answered too, the initiator gives its *verdict*, which names the processes that
reported. While any probe is unanswered there's no verdict, and the command lists the links to heal:

    $ cat examples/cut-link.txt
    # These three are deadlocked, but b's probe can't reach c, so nobody can be sure.
    request a 1 of b
    request b 1 of c
    request c 1 of a
    cut b c
    investigate a
    $ tmp/anytwo examples/cut-link.txt
    investigation by a (line 6): no verdict, as probes to b are unanswered
      the link between b and c is cut

A link is listed if it's still cut when the run ends, and one of that investigation's probes or
their answers was sent over it and never arrived. Healing it may let the investigation go on to meet
another cut. Only with `--loss 100` can there be none to list.

## Explaining a deadlock

With `--explain`, the command also says who causes each deadlock, and suggests a *way out*. All of
this comes from the investigation's reports, with no extra packets.

    $ cat examples/way-out.txt
    request job 1 of web
    request web 2 of auth cache db
    request auth 1 of web
    request cache 1 of web
    $ tmp/anytwo examples/way-out.txt --explain
    investigation of everyone (line 5): 4 processes deadlocked
      job is 1 reply short: it needs 1 of 1, and 1 can never come
        from web
      web is 1 reply short: it needs 2 of 3, and 2 can never come
        from auth, cache
      auth is 1 reply short: it needs 1 of 1, and 1 can never come
        from web
      cache is 1 reply short: it needs 1 of 1, and 1 can never come
        from web
      core: web, auth, cache
      way out: abort web

- `from` lists the helpers whose replies can never come.
- A group is a largest set of named processes that all reach one another along `from` lines. It's a
  *core* if some member would stay deadlocked with everyone outside it running.
- The way out starts with every member of every core as a victim. Each is taken in turn, beginning
  with the one that the fewest `from` lines of its own core list, and on a tie the one first named.
  It's spared if aborting the remaining victims would still leave no named process deadlocked.

## Ending a deadlock

An abort during an investigation could make it see a deadlock that never was, so an `abort` line
first waits until every earlier investigation has its verdict. It can't wait for a `heal` that's
further down the script. If some can never finish, the error gives the earliest:

    anytwo: line 7: the investigation on line 6 can't finish

The grants that an aborted process has sent still count. A grant for its abandoned request is
allowed, and counts for nothing.

A `resolve` waits in the same way, and for its own verdict too. It then aborts its victims all at
once, and the others still need real grants to proceed. It's always explained, and ends with a line
such as `aborted: web` in place of the way out. With no deadlock, nobody is aborted. It counts as an
investigation, so a deadlock that it has ended still makes the command exit with 1.

## Protecting processes

A `protect` line names processes to pass over when victims are chosen, for a way out or a `resolve`.
examples/protected.txt is examples/way-out.txt with `protect db web` added, and its explanation ends
with `way out: abort cache`.

- The victims start as the cores' members that aren't protected, and are spared in the order above.
  A protected process's `from` line still counts toward that order. This may take more victims.
- **If protected processes are deadlocked among themselves, some of them are victims after all,**
  since no other abort could free them. Then every member of every core starts as a victim, and the
  protected ones take their turns to be spared before the rest.
- Whenever some victims are protected, one more line lists just those, under `aborted:` or
  `way out:`:

      aborted: b, c, e
      despite protection: b, e

- Protection covers the whole script, wherever the line stands. Several lines add up, and repeating
  a name is harmless. The line sends nothing, isn't an investigation, and doesn't count for the
  order in which processes are first named.
- A protected process is still named as deadlocked, and listed in `from` and `core` lines. An
  `abort` line still aborts it, and prints nothing, since the script chose it.

## Limits and costs

### What a script can hide

- **A mistyped name in a request can hide a deadlock.** A mistyped helper can't be told from a
  running process, and a mistyped waiter leaves the real one running. A stray word that isn't
  refused passes for a helper too, as `then` does in `request a 1 of b then c`.
- **A late reply to an earlier request has to stand above the waiter's next request to that
  helper.** Below it, the `grant` line answers the new request. That also holds after an abort.

### What a verdict can miss

- **One cut link can withhold the verdict on everyone,** even on a deadlock that has nothing to do
  with that link. Since a report goes straight to the initiator, a cut between those two holds up
  the verdict even if neither has asked the other.
- **A deadlock that forms after an investigation began may be missed by it,** and so may a reply
  that's lost only because of that deadlock. "No deadlock" is about the processes that it reached.
- **While requests or grants overlap an investigation, the seed and the losses can change its
  verdict,** since they change when each view is frozen. If a wait ends before the probe arrives,
  even an old deadlock behind it is out of reach, except for a plain `investigate`. With no cuts, a
  `wait` on each side of the line gives one answer.
- **A way out isn't always the fewest victims,** though none of them could have been spared.
- **A way out may not be enough if a request is made after the `investigate` line,** even before the
  verdict, since it takes everyone who isn't named to be able to proceed. No later line overlaps a
  `resolve`, so its victims are enough.

### Time and memory

- **Each investigation costs about 1 KB for each process that it reached,** or more if that has many
  helpers. Nodes keep finished investigations until the run ends, so that a late repeat of a probe
  can't start one again. 400 investigations of 800 processes take about this much:

  | How they're made | With one helper each | With three |
  |-|-|-|
  | In turn, with a `wait` after each | 350 MB | 500 MB |
  | As plain `investigate` lines, all at once | 900 MB | 1,440 MB |

- **A plain `resolve` or `investigate` pays for every process in the script,** even those that are
  named only further down. 1,000 rounds that each resolve a new pair took 22 s and 1.7 GB. With
  `resolve NAME`, 2,000 took under a second.
- **Explaining 20,000 processes usually adds up to two seconds,** but for a contrived script it adds
  about ten. At worst, the time grows with the number of victims times the number of waits.
- **Cutting and healing a link over and over takes time in proportion to the rounds.** The exception
  is a bare `wait 0` between each `heal` and the next `cut`, which takes time by the square:
  everything is really sent again in each round, and no message can be confirmed in between.

## What's proved

### Verdicts

These hold for any number of the program's own nodes, however packets are lost, repeated or
reordered. Processes may go on requesting and granting while any number of investigations run, and
anyone may have been aborted earlier. The main claims are in src/proof/watch.stet, and
src/proof/deadlock.stet defines deadlock.

- **Nobody is named wrongly.** A process that could gather enough grants is never named. Each named
  process is deadlocked, and stays blocked until the next abort. The replies that are said to never
  come are just those that named processes haven't yet sent it, each listed once.
- **Nobody within reach is missed.** A verdict names each process that the investigation reached and
  that was deadlocked when it began, and counts every reply that could never come then. It reaches
  its initiator, and every helper that a process is waiting for when the first probe comes to it.
- **A grant counts from the moment that it's sent,** even if its sender is then aborted. Each helper
  counts once, and a grant for an abandoned request never counts for a later one.
- **Investigations don't share tallies.** Each starts afresh from the view that a process has when
  it's first reached, and keeps that view. Its packets change no other investigation, and its
  pretend grants unblock nobody.
- **There's no verdict while any of the investigation's probes is unanswered.**
- **There is a verdict once each of its messages has got through,** whatever was lost or repeated on
  the way. There are only so many messages, and a node asks for each to be resent until it has
  arrived. No packet from a node makes another panic or hang.
- **A missing verdict can be traced** to a probe or a reply that has never arrived. Finding those
  and listing their cut links is only tested.

### Victims

These hold for the deadlock that a verdict describes. The claims are in src/explanation.stet.

- **Aborting the victims leaves none of the named processes deadlocked.** This rests on a check
  that's made on every call: before sparing anyone who isn't protected, the command tests that the
  victims are enough, and panics if they aren't. That it never has to is only tested.
- **No victim could have been spared.**
- **Each victim is in one of the listed cores.** That those are the right cores is only tested.
- **A protected process is a victim only if it's in a deadlock of protected processes alone.**

### Scripts

- **A script gets no answer if it uses a name that no request has** in an `investigate`, `cut`,
  `heal`, `abort`, `resolve` or `protect` line. The claim is in src/simulation.stet.
- **In a script as it's read, every request is followed by an investigation,** typed or added. A
  typed `investigate a` or `resolve a` counts, even if it doesn't reach that request. The claim is
  in src/parser.stet.

### Where the proofs stop

- Apart from the two rules on scripts, they don't cover reading the script, playing it on the nodes
  or printing the answer. So what's printed also depends on the parts that are only tested, below.
- They suppose that the network delivers only packets that were sent, each to its recipient. That
  the simulator does so, and really resends when a node asks it to, is tested.
- They suppose that nobody is aborted during an investigation. That `abort` and `resolve` wait for
  every verdict, and no longer, is tested.
- They rely on two rules that are checked on every call: a blocked process neither requests nor
  grants, and a helper grants only a request that it has heard.
- They don't say how long a verdict takes, or that memory lasts.

## What's only tested

- The simulator: its network, timers, cuts and monitor, and how it plays a script on the nodes.
  Random histories are compared with a plain model after every step. They cut several links at once,
  send grants over them, abort and resolve, and often end with links still cut.
- That a plain `investigate` or `resolve` reaches everyone.
- That the listed cores are the right ones, that victims are spared in the order given above, and
  that a `resolve` aborts just those. A plain model checks the first two on every way that four
  processes can wait for each other, and on drawn deadlocks of up to 24, each with nobody
  protected and with a drawn set that is.
- That the processes which are passed over are those in the script's `protect` lines, and that those
  lines change nothing in the output or the trace but the victims and the `despite protection` line.
- That the `despite protection` line lists just the victims who are protected.
- That no word is cut short, which words can't be names, and that the final `investigate` is added
  only when it's due.
- Who is listed as owing a reply when there's no verdict, and which cut links are listed. Those are
  compared with the packets that the network carried.
- Reading scripts, the printed output, including how many replies short a process is, and the exit
  codes. The command's whole output is compared with the model's on drawn scripts, and test/large.sh
  runs 20,000 processes.
- Which mistyped name is reported, and that a script without one isn't refused for its names.
- That repeated cuts and heals take packets and memory in proportion to the rounds, and that
  skipping the resends that a cut would lose changes nothing else.
- That an investigation takes memory in proportion to its own packets, however many grants and
  helpers the processes that it reaches have had.
