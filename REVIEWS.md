# Reviews

## 2027-01-08, at 5657967
**No bug was found.**

### What was tried
- **From another project,** after `stet add`: the README's examples, some of the ticket's cases, a quick job that needs a slow one, a slow node that the change doesn't affect, and each kind of refusal.
- **About 18,000 generated graphs,** on 1, 3, 4 or 16 real threads. Each joined up to six of the test shapes, turned round, renumbered or sorted, some with unlinked nodes, links to self and heavy repeats. All of their groups and plans agreed with the plain versions in test/support/.
- **Times at 10 million nodes on four cores,** in order and numbered at random: the nine threshold families at three sizes each, and 14 new shapes, such as a two-way path, a torus, 20 medium knots, and one link repeated 30 million times. Also 7,000 nodes that each need all earlier ones. Nothing panicked, and no time looked quadratic.
- **Small questions,** with evenly spaced names and with long lists of slow nodes.

Not tried: more than 40 million nodes, and the README's figures for memory.

### For the owner to decide
These are gaps that README.md or NOTES.md already names.
1. **A quick job that needs a slow one ends up among the slow ones.** This is NOTES.md's open question. It can also wait behind a slow job that it doesn't need: in the ticket's graph, changing [0] with the slow nodes [2, 1] gives [0, 3, 1, 2, 5, 7, 6], where 5, 7 and 6 need 1 but come after 2 as well.
2. **Stale groups can give an unsafe plan, with no panic.** Take four nodes, find the groups of 1→0 and 2→3, and plan the graph 1→2, 2→1 with them. The new knot goes unnoticed: the order is [0, 3, 1, 2], though 1 needs 2, and `chain(1)` is [1, 0], along a link that's gone. The ticket settled that this is the caller's mistake, so this only shows what it can cost.
3. **Several long rings, numbered at random, are slower than the README's tables suggest.** Take 17 rings, where each node k links to k + 17, wrapping round, and to k - 1 unless k is a multiple of 17, and then shuffle the numbers. `Groups.of` takes 13 to 16 s for 10 million nodes, where the tables' slowest is about 6 s, and 100 to 150 s for 40 million. Stet's one-thread `graph` library, which finds no cycles, takes 5 s and 29 s. About half of the processor time goes on the example cycles.
4. **Every question pays for the whole list of slow nodes,** however small its answer. That's 0.6 ms with 100,000 slow nodes and 21 ms with 5 million, against under a microsecond with none. It matters if one project-wide list serves very many small questions.
