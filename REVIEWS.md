# Reviews

## 2027-01-09, at 709cf2e
One bug, about speed. No wrong answer was found for a run or a complete log.

### Bug: a long run whose history has split takes minutes, though no node stalls for long
- **Input:** `--ticks 200000 --double-voters 2-6 --tactic scatter`
- **Right answer:** the same report within seconds. README.md says that 200,000 ticks take about a second, and gives a long stall as the one cause of quadratic time with seven voters. Here both honest voters keep finalizing, up to #64955 and #64929 of 65,004 blocks. At each of 24 ticks that I sampled, neither was as much as 500 blocks behind. The run sends 274,105 messages, and the default run sends 1.8 million in one second.
- **What it did:** it took 269 s. 10,000 ticks take 0.5 s, 20,000 take 2.2 s, and 40,000 take 10 s, also with seeds 2 and 3.

### For the owner to decide
I saw each of these. README.md or NOTES.md allows them, but they could hurt a user.
1. **A log that's cut inside its last number blames an honest voter, and can show a false conflict.** Record `--weights 10,1,1`, and audit it through `head -c -2`. `precommit 10 0 30` is read as a vote for #3, so voter 0 is blamed, and the audit prints `CONFLICT: #3 and #4` and exits with 1. Nothing says that the last line had no newline. A growing log could be read in that state. README.md only warns about missing votes and blocks. Cutting a recorded log between lines blamed nobody.
2. **Missing votes blame honest voters, with no hint in the report.** Drop round 2's prevotes by voters 0 to 2 from the default run's log, and all seven are blamed.
3. **`--since` can excuse the voters behind a conflict, and name only others.** Add `prevote 9 0 1` and `prevote 9 1 1` to README.md's run.log, and audit it with `--since 3`. Voters 0 and 1 are blamed just above `CONFLICT`, while 2 and 3, who caused it, are "not blamed". That follows the ticket and rule 12. Without those two lines nobody is excused, which departs from the ticket. Both bear on the open question in NOTES.md.
4. **With a third or more dishonest, a run and its audit can give opposite verdicts.** `--double-voters 2-6 --partition 0-100:0/1 --tactic scatter` finalizes nothing and reports one path. Its audit finalizes all 33 blocks and reports a conflict, since a double vote counts for every block.
5. **A stall can cost more than README.md's figure suggests.** `--ticks 200000 --double-voters 4-6 --tactic scatter` stalls at #1615 and takes 416 s, where that figure scales to about 100 s. A 49,000-tick partition with `--delay 1 --block-interval 1` takes 73 s.
6. **A small log can take much memory.** With 1000 voters, 50,000 rounds of one vote each (under 1 MB) take 826 MB, as README.md warns.

### What I tried
- 20,000 random logs against a separate model, written from README.md's rules: blame, `--since`, `--round`, tallies, counts and exit codes all agree. They had shuffled and repeated lines, missing blocks, and weights, rounds and blocks up to 2^63 - 1. 3,718 had a conflict.
- 4,000 random runs with weights, partitions, loss and each tactic, each recorded and audited. No honest voter was blamed, no finalized block was lost, and there was no conflict with under a third dishonest. 44 lagged under 50% loss, and all had caught up by 30,000 ticks.
- The edges of the options, and of `--since` most of all. Links, named pipes, a slow pipe, and piping the program into itself. CR LF, a byte order mark and a log given twice (the last two are refused), a 100 MB comment, and two logs cut at every byte.
- 1000 voters, 500,000 sibling blocks, a million waiting votes, and the logs of several 200,000-tick runs, each of which was audited in under a second.

## 2027-01-09, a second look, at 590e3cf
One more bug, also about speed. No wrong answer was found. The code hasn't changed since the review above, so its bug and its questions stand.

### Bug: an honest run takes minutes if one voter holds over two thirds of the weight
- **Input:** `--weights 10,1,1 --block-interval 1 --loss 30 --ticks 200000`
- **Right answer:** the same report within seconds. README.md says that 200,000 ticks take about a second, and with few voters it only warns of stalls. Nothing stalls here: all three voters finalize past #259600 of 259,646 blocks. In the first 50,000 ticks a block is finalized at least every 20 ticks, and at 24 ticks that I sampled, no voter was over 36 blocks behind. With `--weights 4,1,1`, the same run takes 1.7 s, for 1.4 million messages against 1.7 million.
- **What it did:** it took 256 s. 12,500 ticks take 0.6 s, 25,000 take 2.3 s, and 50,000 take 9 s, also with seeds 2 and 3, and with `--weights 5,1,1`. Either of the other options is enough by itself: with no loss it takes 91 s, and `--weights 10,1,1 --loss 30 --ticks 1000000` hadn't ended after 240 s, though it takes 3.5 s with no loss.
- Unlike the bug above, this needs no dishonest voter and no split history, so try any fix on both.

### For the owner to decide
1. **A second `--double-voters` silently replaces the first,** though `--partition` adds up. `--double-voters 0,1 --double-voters 2` runs with one liar, and so with under a third dishonest. The report does show who lied.
2. **`--record out > out` loses the report, and exits with 0.** The file ends up with just the log. README.md gives 3 for lost output, but it also takes a slip by the user.
3. **Long stalls come from plain options too.** `--ticks 200000` takes 34 s with `--delay 1000`, and 40 s with `--loss 90`. README.md's own example of a split history, `--double-voters 4-6 --partition 0-100:0-1/2-3`, hadn't ended after 60 s at that length. Nothing is printed until a run ends.
4. **README.md's memory figures are for the default `--delay`.** `--voters 1000 --delay 1` takes 1.1 GB for 100 ticks, where it gives 380 MB.
5. **A vertical tab doesn't separate a log's words,** though NOTES.md says that any ASCII white space does. The line is refused, so no answer is wrong.

### What I tried
- 12,000 random runs, each checked against its own recorded log by a separate script: the tree's shape, every tally, ✓ and ●, `--round`, the sum of the "finalized at tick" notes, the counts of blocks and double votes, the voters named in a conflict, and the exit code. All agree, and each run printed the same twice. 189 had a conflict.
- 6,000 random runs for progress, with just over two thirds of the weight honest and in touch where the weights allowed it. They had overlapping partitions, voters who never return, and pairs who only ever meet through a third voter. Every honest voter who was in touch kept finalizing.
- `--record` to a link, a dangling link, a loop of links, a hard link, a named pipe, a pipe that closes early, devices, standard output, odd names, and past a limit on file size, which kept the old file. Closed standard input and output, and the extremes of a run's options.
- About 80 long or wide runs for time and memory, up to a million ticks or 1000 voters. Large logs with many liars, many forks, or their first block or all their blocks missing, each of which was audited in under a second.
