# Notes

## Open questions about the spec
- Is a lone node that links to itself a knot? It lies on a cycle, and someone who hunts for cycles would want to hear of it, so here it is one. A lone node with no such link is a group, and not a knot.
- How large is "huge"? It's taken to mean tens of millions of nodes and hundreds of millions of links, held in memory.
- What if the leftovers aren't small? The spec only speaks of many small ones. Here, leftovers that are all joined up are searched by one thread, which takes about 6 s for 10 million nodes that are numbered at random. Splitting them among threads would take another algorithm.

## Rules that must always hold
1. Two nodes share a group exactly when each can reach the other.
2. A group is named by its lowest node, and every answer is the same on any number of threads.
3. Every knot has an example cycle that I can really walk in my graph, and no other group has one.
4. The graph between groups has a link wherever my graph has one from a group to another, and nowhere else. It has no cycles and no repeated links.
5. No shape of graph, however deep or lopsided, overflows the stack or takes quadratic time.
6. A link to a node that doesn't exist is refused, and never dropped.

## Other rules
- If several cycles are equally short, which one is the example can depend on the order that the links were given in. No other answer about groups does.
- If several links are bad, the failure names the first of them, and its `from` before its `to`.
- A graph with no nodes is allowed, and has no groups.
