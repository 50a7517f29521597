# Notes

## Open questions
None.

## Rules that must always hold
1. With under a third of the weight dishonest, all finalized blocks lie on one path, whatever the network does.
2. A voter's weight counts at most once for any block.
3. A vote for an unknown block counts for nothing until the block's ancestry has been fetched, and then it counts.
4. A vote supports its block and all of that block's ancestors, and the deepest block with enough support is the one that's chosen.
5. A node only finalizes a block with enough precommits, and never takes one back.
6. An honest node never votes twice in one step of a round.
7. Once over two thirds of the weight is honest and in touch, new blocks are finalized again, provided that the writers' branches only compete briefly. A node that was cut off for any number of rounds votes again once it's back in touch, so the others can rely on its weight.
8. An honest prevote always names the tip of the longest branch that the node may vote on. That's any branch with the last round's estimate, or with the primary's proposal if the node follows it.
9. A run with more than 1000 voters is refused before it starts, whether they're given by `--voters` or by `--weights`. So is a log with more than 1000 weights.
10. The audit of a recorded run never blames an honest voter, however many lie. If the log is whole, the audit finalizes every block that the run did. If it's cut at any byte, it's either refused or still gets no honest voter blamed.
11. In any log whose finalized blocks conflict, the blamed voters hold at least a third of the weight, and they're the same voters with or without `--since`.
12. Reordering or repeating a log's blocks and votes never changes its audit.
13. `--since` never gets a voter blamed who isn't blamed without it, and an offense that it excuses never hides a later one.
14. Unless some node stalls for long, a run's time grows about in step with `--ticks`.

## Other rules
### Nodes
- A node prevotes two `--delay`s after its round begins. It precommits after four, or as soon as the prevotes can't go deeper, but never for a branch that leaves out the last estimate.
- A round is complete when over two thirds of the weight has precommitted without going past the deepest prevoted block. GRANDPA's paper rules out each child of that block separately, which can be a little sooner.
- It takes the same weight to rule a block out as to back it.
- The voters take turns as primary, starting with voter 0. A primary proposes its estimate when that's newer than its finalized block, and treats its own proposal as any other node would.
- A node finalizes by the precommits of any round, even one that it left long ago or hasn't reached.
- A vote for a block that's never written waits for ever, and doesn't make its voter a double voter.
- Once every `--delay`, each node asks one random voter for the votes and blocks that it's missing. A node that's behind goes through every round that it missed.

### Runs
- The committee is fixed for a run, and a node never restarts.
- Blocks are written at random honest nodes, on the longest branch through that node's finalized block.
- A partition drops a message between two of its groups if it leaves or arrives from tick FROM up to, but not including, TO. A voter in no group can reach everyone, which is how a double voter works both sides. Partitions may overlap.
- Double voters see each honest vote as it's cast, and answer just that voter: with the same block (`echo`), with a random one that's no older than that voter's finalized block (`scatter`), or not at all (`silent`). They write no blocks, propose nothing and answer no requests.
- A run may have a third or more of the weight dishonest, to show what goes wrong, but one voter has to be honest.
- Counts of ticks have to fit in 32 bits, and the total weight in 63.

### Logs and audits
- In a log, spaces, tabs, carriage returns and form feeds separate words, and may come before a `#`. A vertical tab does neither. A comment takes a whole line, and needn't be UTF-8. Numbers have no sign, and may have leading zeros. A byte order mark at the very start is skipped.
- A second `weights` line is refused even if it's the same as the first.
- In an audit too, a double voter counts for every known block. So a round in which over two thirds of the weight precommits twice finalizes them all.
- Only a known block can be the P that founds a vote.
- `--record` replaces FILE all at once, and does so before the report is printed. If FILE can't be written, the exit code is 3 even after a conflict. `--record -` is a wrong option.
- `--audit` refuses a run's option even if that's given its default value.
