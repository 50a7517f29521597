# Reviews

## 2027-01-09, at 709cf2e
One bug, about speed. No wrong answer was found for a run or a complete log.

### Bug: a long run whose history has split takes minutes, though no node stalls for long
- **Input:** `--ticks 200000 --double-voters 2-6 --tactic scatter`
- **Right answer:** the same report within seconds. README.md says that 200,000 ticks take about a second, and gives a long stall as the one cause of quadratic time with seven voters. Here both honest voters keep finalizing, up to #64955 and #64929 of 65,004 blocks. At each of 24 ticks that I sampled, neither was as much as 500 blocks behind. The run sends 274,105 messages, and the default run sends 1.8 million in one second.
- **What it did:** it took 269 s. 10,000 ticks take 0.5 s, 20,000 take 2.2 s, and 40,000 take 10 s, also with seeds 2 and 3.

### For the owner to decide
I saw each of these. README.md or NOTES.md allows them, but they could hurt a user.
1. **A log that's cut inside its last number blames an honest voter, and can show a false conflict.** Record `--weights 10,1,1`, and audit it through `head -c -2`. `precommit 10 0 30` is read as a vote for #3, so voter 0 is blamed, and the audit prints `CONFLICT: #3 and #4` and exits with 1. Nothing says that the last line had no newline. A growing log could be read in that state. README.md only warns about missing votes and blocks. Cutting a recorded log between lines blamed nobody.
2. **Missing votes blame honest voters, with no hint in the report.** Drop round 2's prevotes by voters 0 to 2 from the default run's log, and all seven are blamed.
3. **`--since` can excuse the voters behind a conflict, and name only others.** Add `prevote 9 0 1` and `prevote 9 1 1` to README.md's run.log, and audit it with `--since 3`. Voters 0 and 1 are blamed just above `CONFLICT`, while 2 and 3, who caused it, are "not blamed". That follows the ticket and rule 12. Without those two lines nobody is excused, which departs from the ticket. Both bear on the open question in NOTES.md.
4. **With a third or more dishonest, a run and its audit can give opposite verdicts.** `--double-voters 2-6 --partition 0-100:0/1 --tactic scatter` finalizes nothing and reports one path. Its audit finalizes all 33 blocks and reports a conflict, since a double vote counts for every block.
5. **A stall can cost more than README.md's figure suggests.** `--ticks 200000 --double-voters 4-6 --tactic scatter` stalls at #1615 and takes 416 s, where that figure scales to about 100 s. A 49,000-tick partition with `--delay 1 --block-interval 1` takes 73 s.
6. **A small log can take much memory.** With 1000 voters, 50,000 rounds of one vote each (under 1 MB) take 826 MB, as README.md warns.

### What I tried
- 20,000 random logs against a separate model, written from README.md's rules: blame, `--since`, `--round`, tallies, counts and exit codes all agree. They had shuffled and repeated lines, missing blocks, and weights, rounds and blocks up to 2^63 - 1. 3,718 had a conflict.
- 4,000 random runs with weights, partitions, loss and each tactic, each recorded and audited. No honest voter was blamed, no finalized block was lost, and there was no conflict with under a third dishonest. 44 lagged under 50% loss, and all had caught up by 30,000 ticks.
- The edges of the options, and of `--since` most of all. Links, named pipes, a slow pipe, and piping the program into itself. CR LF, a byte order mark and a log given twice (the last two are refused), a 100 MB comment, and two logs cut at every byte.
- 1000 voters, 500,000 sibling blocks, a million waiting votes, and the logs of several 200,000-tick runs, each of which was audited in under a second.
