# Notes

## Open questions about the spec
- Checking that the groups fit may make a plan take half as long again. It keeps to that on the README's shapes and the ticket's cases, but not where each group has hundreds of targets and every link is repeated a few times. With 5,000 nodes that each link three times to every earlier one, a plan takes 0.2 s in place of 0.1 s. Here rule 12 wins, and the check is still exact. Is that acceptable?

## Rules that must always hold
1. Two nodes share a group exactly when each can reach the other.
2. A group is named by its lowest node, and every answer is the same on any number of threads, a plan's included.
3. Every knot has an example cycle that I can really walk in my graph, and no other group has one.
4. The graph between groups has a link wherever my graph has one from a group to another, and nowhere else. It has no cycles and no repeated links.
5. No shape of graph, however deep or lopsided, overflows the stack or takes quadratic time, in finding its groups or in a plan.
6. A link to a node that doesn't exist is refused, and never dropped. So is a changed node or a slow node that doesn't exist.
7. In the working order, and in a list to redo, no group comes before one that it needs.
8. A list to redo has every group that a change can affect, each once, and no other, whichever nodes are slow.
9. No answer of a plan depends on the order of my links, on repeated links, or on earlier questions.
10. No question to a plan costs a pass over the whole graph, or over a giant knot, when its answer is small.
11. With no slow nodes, a list to redo is in working order, whichever way I ask for it.
12. I never get a plan from groups that don't fit my graph, and a graph's own groups never cause a panic.

## Other rules
- "Huge" means tens of millions of nodes, held in memory.
- If several cycles are equally short, which one is the example can depend on the order that the links were given in. No other answer about groups does.
- If several links are bad, the failure names the first of them, and its `from` before its `to`.
- A graph with no nodes is allowed, and has no groups.
- A link from a node to itself, or any other link inside a group, makes no difference to whether the groups fit.
- A slow group that the change doesn't affect holds nothing back, not even the groups in the list that need it.
