# Notes

## Open questions
- **Whom does a double voter support?** SPEC.md only says that its weight counts at most once. As in GRANDPA, a voter that's caught voting twice in one step counts once for every block. Dropping it would let a tally shrink after a node has acted on it.
- **How much support is enough?** More than two thirds of the total weight. Exactly two thirds isn't.

## Rules that must always hold
1. With under a third of the weight dishonest, all finalized blocks lie on one path, whatever the network does.
2. A voter's weight counts at most once for any block.
3. A vote for an unknown block counts for nothing until the block's ancestry has been fetched, and then it counts.
4. A vote supports its block and all of that block's ancestors, and the deepest block with enough support is the one that's chosen.
5. A node only finalizes a block with enough precommits, and never takes one back.
6. An honest node never votes twice in one step of a round.
7. Once over two thirds of the weight is honest and in touch, new blocks are finalized again.
