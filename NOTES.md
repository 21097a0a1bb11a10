# Notes

## Rules that must always hold
1. Two nodes share a group exactly when each can reach the other.
2. A group is named by its lowest node, and every answer is the same on any number of threads, a plan's included.
3. Every knot has an example cycle that I can really walk in my graph, and no other group has one.
4. The graph between groups has a link wherever my graph has one from a group to another, and nowhere else. It has no cycles and no repeated links.
5. No shape of graph, however deep or lopsided, overflows the stack or takes quadratic time, in finding its groups or in a plan. No question to a plan costs a pass over the whole graph, or over a giant knot, when its answer is small.
6. A link, a changed node or a slow node that names a node which doesn't exist is refused, and never dropped.
7. No group comes before one that it needs, in the working order or in a list to redo. Such a list has every group that the change can affect, each once, and no other, whichever nodes are slow. With no slow nodes it's in working order, whichever way I ask for it.
8. No answer of a plan depends on the order of my links, on repeated links, or on earlier questions.
9. I never get a plan from groups that don't fit my graph, and a graph's own groups never cause a panic.

## Other rules
- "Huge" means tens of millions of nodes, held in memory.
- If several cycles are equally short, which one is the example can depend on the order that the links were given in. No other answer about groups does.
