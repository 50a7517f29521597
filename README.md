# Finalizing a forked history

This program simulates a cluster of voters who have to agree on one history of a shared ledger, though its writers may briefly produce competing branches. Use it to see how a finality protocol in the style of GRANDPA copes with partitions, lost messages and dishonest voters. It can also audit a log of votes, and name the voters who broke the rules.

Its main promise is proved: with under a third of the weight dishonest, all finalized blocks lie on one path. That the voters keep finalizing new blocks is only tested. [What's proved](#whats-proved) and [What's only tested](#whats-only-tested) have the full lists.

## Running a simulation
Build the program from the top of the project. The first build can take a few minutes, since it proves the claims and runs the tests.

    stet release -o out/finality

In this run, voter 2 is cut off for a while, and voter 3 tells each side what it wants to hear:

    out/finality --voters 4 --double-voters 3 --partition 15-40:0,1/2 --ticks 55 --block-interval 6 --seed 3

It prints this report:

    With 4 voters, a block needs a weight of 3 out of 4.
    Partition from tick 15 to 40: 0,1 / 2

    block   round  prevotes        precommits
    ● #0
    ● #1        1  ███████··· 3 ✓  ███████··· 3 ✓  ← 1 block finalized at tick 19
    ├─○ #2      2  █████····· 2    ·········· 0
    │ ○ #4      2  █████····· 2    ·········· 0
    │ ○ #6      2  █████····· 2    ·········· 0
    │ ○ #8      2  █████····· 2    ·········· 0
    ● #3        2  ███████··· 3 ✓  ██████████ 4 ✓
    ● #5        2  ███████··· 3 ✓  ██████████ 4 ✓  ← 2 blocks finalized at tick 35
    ○ #7        3  ███████··· 3 ✓  █████····· 2
    ○ #9        3  ███████··· 3 ✓  █████····· 2
    ○ #10       3  █████····· 2    ·········· 0
    ○ #11       3  ██········ 1    ·········· 0

    ● finalized  ○ not finalized  ✓ enough weight
    A tally counts every vote that was cast, even one that no node has received.
    A double vote counts once, for every block.

    voter  weight
        0       1  finalized #5, and is in round 3
        1       1  finalized #5, and is in round 3
        2       1  finalized #5, and is in round 3
        3       1  is dishonest, and cast 4 double votes

    Blocks: 11 written, 3 finalized.
    Messages: 125 sent, 29 lost.
    Dishonest weight: 1 of 4, which is under a third.
    All finalized blocks lie on one path.

The tree grows downward from #0, which is called genesis. Each block shows the tallies of the round that decided it, or of the latest round if it's still open. `--round N` shows one round's tallies for all of them. The last line is the verdict.

Here are some other runs to try:

    out/finality --partition 20-200:0-2/3-6 --ticks 260           # stalls, then settles a long branch at once
    out/finality --weights 5,3,3,2,1 --double-voters 1,4 --tactic scatter --loss 20 --ticks 300
    out/finality --double-voters 4-6 --partition 0-100:0-1/2-3    # over a third lie, and the history splits
    out/finality --help

If an option is repeated, the last one wins, apart from `--partition`, which adds a partition each time. A run may have at most 1000 voters, whether they're given by `--voters` or by `--weights`, and more is a wrong option.

The program exits with 0 if all finalized blocks lie on one path, 1 if they don't, 2 for a wrong option or log, and 3 if output was lost or a log couldn't be written. A closed pipe ends it quietly with 141.

## How the voters agree
Each voter has a weight, and "enough" means over two thirds of the total weight. A vote names a block, and also supports all of that block's ancestors, so one round can settle many blocks. A voter that's caught voting twice in one step counts once for every block, since dropping it would let a tally shrink after a node has acted on it.

Each honest voter runs a node, which does four things in every round:
1. It **prevotes** for the longest branch that has everything the last round could have finalized.
2. It **precommits** the deepest block that enough prevotes support.
3. It **finalizes** the deepest block that enough precommits support.
4. It moves on once it knows what the round could still finalize, which is its **estimate**.

Nodes can differ on the estimate, so each round has a **primary**, which may propose its own for the others to follow.

## Auditing a log
`--record FILE` also writes a run's weights, blocks and votes to a log, with two of a double voter's votes in each step. `--audit FILE` reads a log in place of simulating, and names who broke the rules. `-` is standard input, and only `--round` and `--since` may go with it.

    out/finality --voters 4 --double-voters 2,3 --partition 0-100:0/1 --ticks 45 --block-interval 8 --forks 0 --seed 3 --record run.log
    out/finality --audit run.log

The audit draws the tree, where a finalized block shows the earliest round that finalizes it, and ends with:

    voter  weight
        0       1  is not blamed
        1       1  is not blamed
        2       1  cast a double prevote in round 1: #0 and #1
        3       1  cast a double prevote in round 1: #0 and #1

    Blocks: 5 known, 3 finalized.
    Waiting votes: 0.
    Missing blocks: none.
    Blamed weight: 2 of 4, which is a third or more.
    CONFLICT: #1 and #2 are both finalized.

A log has these lines, apart from blank ones and those that start with `#`:

    weights W,W,...
    block NUMBER PARENT
    prevote ROUND VOTER BLOCK
    precommit ROUND VOTER BLOCK

`weights` comes first, once, with the limits of `--weights`. The rest may come in any order, and may repeat. Genesis is 0, and has no line. A block has one parent, whose number is lower. Voters start at 0, and rounds at 1. Numbers fit in 63 bits, and may have gaps. The first line that breaks a rule is refused with its number.

The last line has to end with a newline too, unless it's blank or a comment, even in a log that's written by hand. Without one, the log may have been cut short, and `precommit 10 0 3` may be what's left of a vote for #30. Such a line is refused for its missing newline, whatever else is wrong with it.

A block is known if the log links it to genesis. Votes for other blocks wait: they count for nothing, and get nobody blamed. The missing blocks are those that a line names but no line gives. A block is finalized if any one round has enough precommits supporting it, even if no node noticed.

A voter is blamed for its earliest double vote, or else for its earliest **unfounded** one. A precommit is unfounded without enough prevotes supporting its block in its own round. Any vote after round 1 is also unfounded unless the round before has some block P where:
- enough prevotes support P,
- enough precommits don't go past P to a descendant, and
- each block on P's path that the vote's path leaves out is ruled out: enough precommits are for neither it nor a descendant.

A double voter counts toward each of these sums.

**Warning: a log with votes missing can make an honest vote look unfounded.** So can one with blocks missing, since their votes wait. Check that a log is complete before you act on such blame. The audit checks no signatures either, so it takes each line as its voter's.

**`--since R` asks what's new.** It excuses the offenses of rounds before R, so each voter's line shows its earliest double vote in round R or later, or else its earliest unfounded one there. R is from 1 up, fits in 63 bits, and may be beyond the log's last round. The earlier votes still count, so the tree, the counts and the verdict don't change. The blamed weight is that of the voters who are named:

    Blamed weight since round 2: 1 of 4, which is under a third.

There's one exception. If finalized blocks conflict, nobody is excused, so the same voters are blamed as without `--since`. Those with an offense in round R or later still show it, and the others show their old ones. For any R, even 1, the audit above then ends with:

    Nobody is excused, because finalized blocks conflict.
    Blamed weight since round 1: 2 of 4, which is a third or more.
    CONFLICT: #1 and #2 are both finalized.

## Time and memory
The times here are rough, and depend on the machine. The figures for a run's memory are for the default `--delay`, unless they name another.

Unless some node stalls for long, a run's time grows about in step with `--ticks`. With the other options left alone, 200,000 ticks take about two seconds, or about five if the history has split, as with `--double-voters 2-6 --tactic scatter`.

A long stall costs more, and its time may grow with the square of its length, since a node keeps asking for all that it's missing. `--double-voters 4-6 --tactic scatter` stalls early on, and takes about two seconds for 50,000 ticks, and ten for 200,000. Frequent blocks and long delays add to that. With `--delay 1000 --block-interval 1`, 50,000 ticks take over ten seconds.

Time and memory both grow with the square of the number of voters. Memory also grows with the length of a run, and `--ticks` has no cap for that: 1000 voters take about 380 MB for 100 ticks, and 700 MB for 300. A shorter delay fits more rounds into a run, so `--voters 1000 --delay 1` takes 1.1 GB for 100 ticks.

The log of a 200,000-tick run with seven voters takes under a second to audit with the other options left alone, and up to about six with `--delay 1` and a history that splits. With `--since` and a conflict, the rounds from R on are judged twice, which can double that. Some hand-made logs cost far more than their size:
- Each step that has any vote takes memory for every voter. With 1000 voters, 50,000 rounds of one vote each take 800 MB.
- Time grows with the square of the number of branches voted for in one step. If 1000 voters each pick their own, far apart, a round takes ten seconds.
- After a round in which over two thirds of the weight prevotes twice, every branch's tip may have to be tried as P.

## What's proved
### Nodes
These are proved of the nodes' own code. They take it that no vote or block is forged (see [What's checked at run time](#whats-checked-at-run-time)), that the committee stays the same, and that no node restarts.
- **With under a third of the weight dishonest, all finalized blocks lie on one path.** This holds for any committee and any number of rounds, however messages are lost, repeated or reordered, and whatever the dishonest voters sign or propose. That includes votes for blocks that are written later or never, votes from outside the committee, and blocks whose ancestry was never written (`finalized_blocks_lie_on_one_path` in src/cluster.stet).
- An honest node never votes twice in one step. It only finalizes a block with enough precommits, and never takes one back.
- **A voter's weight counts at most once for any block,** and a vote supports its block's ancestors.
- **No vote is counted until its block's whole ancestry is known.** Until then it waits, whatever else the node does, and it's counted when the block arrives.
- A node's requests always name the blocks that its votes are waiting for. After one request and one reply, it has counted every such vote whose block the peer has (`one_fetch_is_enough` in src/fetching.stet). The reply has no block that the node had when it asked (`only_missing_blocks_are_sent`).
- **However many rounds a node has missed, one request and one reply bring it their votes:** all that the peer has counted, from the round before the node's own up to the peer's (`one_catch_up_is_enough` in src/fetching.stet).
- **In every round, a node prevotes for the tip of the longest branch that it may vote on,** among the blocks that it knows. The branch has to include the last round's estimate. It has to include the primary's latest proposal too, if that lies between the estimate and the deepest block that the last round's prevotes back. Of equally long branches, it takes the tip that was written first.
- A node precommits or finalizes the deepest block with enough support, unless the double voters alone are enough for every block.
- With under a third dishonest, a node that has nothing left to do has finalized every block that it has counted enough precommits for, whichever round they're for.
- With under a third dishonest, an estimate includes everything that its round could still finalize (`estimate_has_every_final_block` in src/safety.stet). Apart from genesis, it's never a block that enough precommits oppose, though it may be one that the round can't finalize.
- A node skips no step, and only waits for its timer, or for votes that it hasn't counted yet. Only a new round restarts the timer, and it never waits for the timer in a round that's complete.
- A round's primary proposes its estimate just when that's newer than its finalized block, and keeps its own proposal.
- No run starts with more than 1000 voters.
- No message can make a node panic or loop forever. Its memory and time have no limit, though. It keeps every vote and proposal, even for a block or a round that never comes, so a dishonest voter could fill its memory. Its requests name every missing block, and it answers any request in full, even for the whole history.

### Audits
These are proved in src/accountability.stet, audit.stet and blame.stet. They cover a log's blocks and votes once they've been read, and the audit before it's printed.
- **The audit of a recorded run's whole log never blames an honest voter, however many lie,** and finalizes every block that any node did. It may finalize more, so with a third or more dishonest it can find a conflict that the run didn't report.
- **In any log whose finalized blocks conflict, the blamed voters hold at least a third of the weight,** and **`--since` blames just the voters who are blamed without it.**
- A conflict is reported just when two finalized blocks aren't on one path, and names two such blocks.
- **Reordering or repeating a log's blocks and votes never changes its audit.**
- An audit knows just the blocks that the log links to genesis, and tallies just the votes for them. Its count of waiting votes is the number of the log's other votes, whatever their rounds. It finalizes just the blocks that some round has enough precommits for, each with the earliest such round.
- Without `--since`, a voter is blamed for its earliest double vote, or else for its earliest unfounded one, and for nothing else. So a voter who stays silent, or passes over the longest branch, isn't blamed for that. Here "unfounded" means a vote that `is_justified` in src/validity.stet doesn't allow.
- **`--since` never gets a voter blamed who isn't blamed without it, and an excused offense never hides a later one.** A voter with any offense in round R or later is blamed for one of those, chosen in the same way. Every other voter is excused, unless finalized blocks conflict, and then it shows what it would without `--since`. The tree, the counts and the conflict are the same for every R.

## What's checked at run time
There's no cryptography. In place of hashes and signatures, each delivery is checked against a record of what was really written and signed, including what honest nodes pass on. So the safety proof takes it that nobody can forge a member's vote, or attach a block to the written history where it wasn't written.

## What's only tested
**Progress is only tested.** Generated runs with partitions, loss and double voters all finalize new blocks once over two thirds of the weight is honest and in touch, even if the rest never return. They do so too while the liars keep voting for blocks that don't exist, voting in later rounds, or proposing a different block to each node. The writers in those runs are honest. A writer who keeps showing the nodes different longest branches can hold finality up for as long as it likes, and a test shows that it resumes once the writer stops.

These things about nodes and runs are only tested too:
- A node doesn't vote too early, and it takes its turn as primary.
- The votes that a node gets when it catches up let it complete each round that it missed. So a node that was cut off votes again, and can stand in for a voter who leaves. The longest absence that's tried is 25,000 rounds.
- The votes and proposals that a liar piles up don't slow down other messages.
- A run's time grows in step with its length, even with one dominant voter or a split history.
- The simulation sends the nodes' messages and each tactic's lies, and the writers fork as often as they're told to. The network delays, loses and delivers messages as the options say.
- The options are read as `--help` says. A run with 1000 voters is accepted, and one with more is refused at once with exit code 2.
- The report, its drawing and the exit code show what happened.

So are these things about audits:
- A log's text is written and read as described above.
- The audit of a recorded log that's cut at any byte either refuses it or blames no honest voter.
- The proof's definition of "unfounded" matches the wording above.
- An audit lists the right missing blocks, and names the lowest blocks of a double vote or a conflict.
- The printed audit and its exit code show what was found.
- The logs of long runs and large committees can be audited in reasonable time.

## Where things are
NOTES.md has the rules that must always hold, and those that SPEC.md and this page leave open. `stet prove` proves the claims, and `stet test --scripts` runs the tests, with the long runs in test/. The code is in src/, where a .tests file has the tests of the module with its name.

| Files | What they have |
|-|-|
| tree, tree/ | Blocks, and the searches for an ancestor or the best tip, with their lemmas |
| inventory, ancestry | A node's list of its blocks, and the reply to a fetch |
| committee, view, waiting | Weights, and the votes that someone has counted or is holding back |
| deepest, rounds, validity | The deepest block that a step's votes back, a round's outcome, and what makes a vote valid or a block final |
| node | The rules that a node follows |
| cluster, safety, growth | All the nodes together, and the proof that they agree |
| fetching | The proofs that a node gets the votes and blocks that it missed |
| network, simulation | Delays, partitions, writers and double voters |
| vote_log, log_format | A log's blocks and votes, and its text |
| backing, blame, audit, accountability | What a log finalizes, who broke the rules, and the proofs about that |
| options, tallying, drawing, report, main | The command |
| fixtures, plain_audit | What the tests share, and a slow audit that they compare the real one with |
| command/ | Tests of the whole command: runs, options, `--record`, audits and `--since` |
