# knots

Finds the strongly connected groups of a huge directed graph, on all cores. Two nodes share a group exactly when each can reach the other, and a group that has a cycle is a *knot*. You get the groups, an example cycle for each knot, and the smaller graph that connects them. Each group is named by its lowest node, and every answer is the same on any number of threads.

## Using it
Add this folder to your program with `stet add DIR me/knots`. It needs no permissions.

```stet
import me/knots { Graph, Groups, Link }

fn main() {
  graph = Graph.new(5, [
    Link { from: 3, to: 1 }, Link { from: 1, to: 4 }, Link { from: 4, to: 3 },
    Link { from: 0, to: 3 }, Link { from: 0, to: 4 }, Link { from: 4, to: 2 },
  ])

  groups = Groups.of(graph)
  Console.print("{groups.names()}")  // [0, 1, 2]
  Console.print("{groups.members(1)}")  // [1, 3, 4]
  Console.print("{groups.cycle(1)}")  // [1, 4, 3]
  Console.print("{groups.targets(0)}")  // [1]
}
```

Nodes are u32s, numbered from 0, and a graph has at most 2^32 - 1 of them. Links may come in any order, be repeated, or lead from a node to itself. `Graph.new` fails if the node count is out of range, or a link names a node that doesn't exist.

| A `Groups` has | Which is |
|-|-|
| `names()` | Every group's name, lowest first |
| `knots()` | The names of the groups with several nodes, or with one that links to itself |
| `group_of(node)` | The name of the node's group |
| `index_of(node)` | That group's position in `names()`, for tables of your own |
| `members(node)` | That group's nodes, lowest first |
| `cycle(node)` | A shortest cycle through that group's name, which comes first. A link to itself only counts in a group of one. It's empty if the group isn't a knot |
| `targets(node)` | The names of the other groups that it links to, lowest first and each once. These links have no cycles |
| `link_count()` | How many such links there are in all |

Passing one of those a node that isn't in the graph causes a panic. demo/main.stet finds import cycles among named modules: build it with `stet build demo/main.stet -o tmp/demo`, and run `tmp/demo`.

`STET_CORES` limits the threads. Inside a server's request, Stet runs parallel loops on one thread.

## How it works
1. **Trim** (core/trim.stet). Parallel rounds remove the nodes with no way in or out.
2. **Extract the giant** (giant.stet, reach.stet). A pivot's knot is what it reaches both forward and backward. This repeats while the knots are giant.
3. **Spread labels** (islands.stet) to split the leftovers into islands with no links between them.
4. **Share the islands** among threads as tasks (leftovers.stet), each of which runs Tarjan's search.
5. List the members (partition.stet), the cycles (cycles.stet) and the links between groups (between.stet).

There are no locks or atomics. A thread writes only its own part of a list, and how work is cut up depends only on its size.

## Speed
These are seconds for 10 million nodes, numbered at random, on four cores of a busy shared machine. The last column is the one-thread search in Stet's `graph` library, which finds only the groups, and no cycles or smaller graph.

| Shape | Links | `Graph.new` | `Groups.of` | Library |
|-|-:|-:|-:|-:|
| `dense`: random links | 80M | 1.3 | 0.7 | 7.6 |
| `twins`: two giant knots | 60M | 0.9 | 1.4 | 7.2 |
| `web`: a giant knot with fringes | 79M | 1.3 | 1.5 | 5.3 |
| `grid`: two-way streets | 40M | 0.6 | 2.1 | 5.8 |
| `crumbs`: small knots in small islands | 12M | 0.2 | 2.2 | 4.0 |
| `layers`: no cycles | 40M | 0.6 | 2.2 | 3.6 |
| `ladder`: one long line of small knots | 13M | 0.3 | 6.8 | 5.0 |
| `ring`: one long cycle | 10M | 0.2 | 8.8 | 5.6 |

An island is searched by one thread, so a graph whose leftovers are one huge island, like the last two, gains little from more cores. A graph takes 16 bytes a node and 8 a link, and building it takes 8 more a link. The `dense` graph peaks at 2 GB, including its list of links.

To time your machine, build with `stet build bench/main.stet -o tmp/bench`, and run `tmp/bench 1000000`, or `tmp/bench 1000000 web ring`.

## What's proved, and what's tested
**Proved:** if `Graph.new` returns, it has refused the graph exactly when the node count is out of range or a link names a node that doesn't exist.

**Only tested:** everything about the answers, which are the groups, their names, the cycles and the graph between groups.
- They're compared with the spec's own words on every graph of up to three nodes, and on generated ones of up to 14 (tests/model.tests). laws.stet has the main rules as tested claims.
- They're compared with a plain version, which uses another algorithm, on twelve shapes of graph (tests/shapes.tests).
- test/threads.sh does that on real threads at 300,000 nodes, and checks that 1, 2, 3, 4 and 8 threads agree. Its deep and lopsided shapes would show up a stack overflow or quadratic time. slow/huge.sh runs three of the shapes at 20 million nodes. Nothing larger has been tried.

**Checked at run time:** the indexes and sums that the compiler can't prove safe. A bug there causes a panic.
