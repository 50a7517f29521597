# Notes

## Open questions
None.

## Rules that must always hold
1. With under a third of the weight dishonest, all finalized blocks lie on one path, whatever the network does.
2. A voter's weight counts at most once for any block.
3. A vote for an unknown block counts for nothing until the block's ancestry has been fetched, and then it counts.
4. A vote supports its block and all of that block's ancestors, and the deepest block with enough support is the one that's chosen.
5. A node only finalizes a block with enough precommits, and never takes one back.
6. An honest node never votes twice in one step of a round.
7. Once over two thirds of the weight is honest and in touch, new blocks are finalized again, provided that the writers' branches only compete briefly.
8. A node that was cut off for any number of rounds votes again once it's back in touch, so the others can rely on its weight.
9. An honest prevote always names the tip of the longest branch that the node may vote on. That's any branch with the last round's estimate, or with the primary's proposal if the node follows it.
10. A run with more than 1000 voters is refused before it starts, whether they're given by `--voters` or by `--weights`. So is a log with more than 1000 weights.
11. The audit of a recorded run never blames an honest voter, however many lie, and finalizes every block that the run did.
12. In any log whose finalized blocks conflict, the blamed voters hold at least a third of the weight, with or without `--since`.
13. Reordering or repeating a log's blocks and votes never changes its audit.
14. `--since` never gets a voter blamed who isn't blamed without it.
15. An excused offense never hides a later one.
16. Without `--since`, every run and audit prints what it did before that option was added, apart from refusing a last line with no newline, and naming `--since` among the options that may go with `--audit`.
17. The audit of a recorded log that's cut at any byte either refuses it or blames no honest voter.
18. When finalized blocks conflict, `--since` blames just the voters who are blamed without it.
19. Unless some node stalls for long, a run's time grows about in step with `--ticks`.

## Other rules
- Enough support is strictly more than two thirds of the total weight.
- A voter that's caught voting twice in one step counts once for every block. Dropping it would let a tally shrink after a node has acted on it.
- It takes the same weight to rule a block out as to back it, so an estimate may include a block that its round can no longer finalize.
- A node keeps every member's votes and answers every request, with no cap.
- The committee is fixed for a run, and a node never restarts.
- A node prevotes two `--delay`s after its round begins. It precommits after four, or as soon as the prevotes can't go deeper, but never for a branch that leaves out the last estimate. It doesn't wait in a round that's already complete.
- A round is complete when over two thirds of the weight has precommitted without going past the deepest prevoted block. GRANDPA's paper rules out each child of that block separately, which can be a little sooner.
- A node finalizes by the precommits of any round, even one that it left long ago or hasn't reached.
- A vote for a block that's never written waits for ever. It counts for nothing, and doesn't make its voter a double voter.
- Of equally long branches, the one whose tip was written first wins.
- The voters take turns as primary, starting with voter 0. A primary that hasn't finalized its estimate proposes it, and a node prevotes on that branch if the proposal lies between its own estimate and the last prevoted block. The primary treats its own proposal in the same way.
- Once every `--delay`, each node asks one random voter for the votes and blocks that it's missing. A node that's behind goes through every round that it missed.
- Blocks are written at random honest nodes, on the longest branch through that node's finalized block.
- A partition drops a message between two of its groups if it leaves or arrives from tick FROM up to, but not including, TO. A voter in no group can reach everyone, which is how a double voter works both sides. Partitions may overlap.
- Double voters see each honest vote as it's cast, and answer just that voter: with the same block (`echo`), with a random one that's no older than that voter's finalized block (`scatter`), or not at all (`silent`). They write no blocks, propose nothing and answer no requests.
- A run may have a third or more of the weight dishonest, to show what goes wrong, but one voter has to be honest.
- Counts of ticks have to fit in 32 bits, and the total weight in 63.
- In a log, any ASCII white space separates words, and may come before a `#`. A comment takes a whole line, and needn't be UTF-8. Numbers have no sign, and may have leading zeros. A byte order mark at the very start is skipped.
- A second `weights` line is refused even if it's the same as the first.
- In an audit too, a double voter counts for every known block. So a round in which over two thirds of the weight precommits twice finalizes them all.
- Only a known block can be the P that founds a vote.
- `--record` replaces FILE all at once, and does so before the report is printed. If FILE can't be written, the exit code is 3 even after a conflict. `--record -` is a wrong option.
- `--audit` refuses any option but `--round` and `--since`, even one that's given its default value.
