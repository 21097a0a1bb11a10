# Reviews

## 2027-01-08, at 5657967
**No bug was found.**

### What was tried
- **From another project,** after `stet add`: the README's examples, some of the ticket's cases, a quick job that needs a slow one, a slow node that the change doesn't affect, and each kind of refusal.
- **About 18,000 generated graphs,** on 1, 3, 4 or 16 real threads. Each joined up to six of the test shapes, turned round, renumbered or sorted, some with unlinked nodes, links to self and heavy repeats. All of their groups and plans agreed with the plain versions in test/support/.
- **Times at 10 million nodes on four cores,** in order and numbered at random: the nine threshold families at three sizes each, and 14 new shapes, such as a two-way path, a torus, 20 medium knots, and one link repeated 30 million times. Also 7,000 nodes that each need all earlier ones. Nothing panicked, and no time looked quadratic.
- **Small questions,** with evenly spaced names and with long lists of slow nodes.

Not tried: more than 40 million nodes, and the README's figures for memory.

### For the owner to decide
These are gaps that README.md or NOTES.md already names.
1. **A quick job that needs a slow one ends up among the slow ones.** This is NOTES.md's open question. It can also wait behind a slow job that it doesn't need: in the ticket's graph, changing [0] with the slow nodes [2, 1] gives [0, 3, 1, 2, 5, 7, 6], where 5, 7 and 6 need 1 but come after 2 as well.
2. **Stale groups can give an unsafe plan, with no panic.** Take four nodes, find the groups of 1→0 and 2→3, and plan the graph 1→2, 2→1 with them. The new knot goes unnoticed: the order is [0, 3, 1, 2], though 1 needs 2, and `chain(1)` is [1, 0], along a link that's gone. The ticket settled that this is the caller's mistake, so this only shows what it can cost.
3. **Several long rings, numbered at random, are slower than the README's tables suggest.** Take 17 rings, where each node k links to k + 17, wrapping round, and to k - 1 unless k is a multiple of 17, and then shuffle the numbers. `Groups.of` takes 13 to 16 s for 10 million nodes, where the tables' slowest is about 6 s, and 100 to 150 s for 40 million. Stet's one-thread `graph` library, which finds no cycles, takes 5 s and 29 s. About half of the processor time goes on the example cycles.
4. **Every question pays for the whole list of slow nodes,** however small its answer. That's 0.6 ms with 100,000 slow nodes and 21 ms with 5 million, against under a microsecond with none. It matters if one project-wide list serves very many small questions.

## 2027-01-08, again, at c44fceb
**No bug was found.** This review looked where the one above didn't.

### What was tried
- **864 graphs built from a known answer,** of up to about 131,000 nodes, with sizes beside powers of two, six ways of numbering and five orders of links. A Python checker that shares no code with the project agreed with every method of `Groups` and `Plan`, including 4,320 lists with slow groups last. The plain, `--dev`, `--min` and `--no-avx512` builds gave the very same answers, on 1 to 64 threads.
- **Larger graphs.** A tree of small knots had its known groups, levels and links behind steps at 2^24, 2^24 + 1, 2^26 + 1 and 2^28 + 1 nodes. `crawl`, `deps` and `roads` were timed at 70 to 100 million nodes, with up to 560 million links, and each was built, grouped and planned in under 15 s.
- **The README's figures for memory.** The plan's table, and the peaks for `social`, `ring` and `deps`, were at most about 15% too low.
- **Times for 18 more shapes,** most with 50 to 100 million links or several million nodes, such as a complete graph, a hypercube, narrow bands and 7 to 16 equal knots. Nothing panicked, and no time looked quadratic. Nor did anything stall with six programs at once, or 64 threads on two cores.
- **Callers that work at the same time:** inside `parallel.map`, `cores.map`, `cores.each`, `tasks.map` and `tasks.isolated`, past a deadline, after calls that a memory limit stopped, and with one plan shared among threads. No answer changed.
- **Many calls in one program,** from 160,000 tiny graphs to 320 of a million nodes. Memory leveled off.
- **Refusals.** 600 bad links, at the edges of blocks in sorted and unsorted lists, were each named rightly. Every method that should panic for a node or a level that doesn't exist did so in an optimized build, even for a graph with no nodes.

Not tried: over four billion links, which wouldn't fit in memory, and builds for JavaScript, Wasm or other processors.

### For the owner to decide
The four gaps above still stand. These two matter to someone who sizes a machine by the README.
1. **`Groups.of` can need nearly twice the README's largest figure,** which is 1.2 GB more for 10 million nodes. The README doesn't say that this grows with the links. Give each node ten links to random ones among the thousand before it, and shuffle the numbers. It then needs 2.2 GB more for 10 million nodes, beside a graph of 0.9 GB, and 8.2 GB more for 40 million. A ring in which each node links to the next ten also needs 2.2 GB more, even when it's numbered in order.
2. **Making a plan also takes memory for links that lead into a knot.** The README only counts those that leave a large one. Take 5 million nodes, where all but node 0 link both ways with node 1, and node 0 links ten times to each of the others. No link leaves the knot, so the README's rule gives 0.08 GB, but `Plan.of` peaks at 0.86 GB. Without node 0's links, it takes 0.08 GB.
