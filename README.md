# knots

This Stet package finds the cycles in a huge directed graph, on all cores. It's meant for graphs of tens of millions of nodes that fit in memory, such as imports among modules or links among pages.

It sorts the nodes into *groups*, which are also called strongly connected components. Two nodes share a group exactly when each can reach the other, and a group that has a cycle is a *knot*. You get the groups, an example cycle for each knot, and the smaller graph that connects the groups. You can also get a *plan*, which says what order to work through the groups in, and what to redo after a change. Each group is named by its lowest node, and every answer is the same on any number of threads.

## A first program
In your own project, run `stet add DIR me/knots`, where DIR is this folder. The package needs no permissions. Then save this program as src/main.stet, and run it with `stet run`.

```stet
import me/knots { Graph, Groups, Link, Plan }

fn main() {
  graph = Graph.new(5, [
    Link { from: 3, to: 1 }, Link { from: 1, to: 4 }, Link { from: 4, to: 3 },
    Link { from: 0, to: 3 }, Link { from: 0, to: 4 }, Link { from: 4, to: 2 },
  ])

  groups = Groups.of(graph)
  Console.print("{groups.names()}")  // [0, 1, 2]
  Console.print("{groups.members(1)}")  // [1, 3, 4]
  Console.print("{groups.cycle(1)}")  // [1, 4, 3]
  Console.print("{groups.targets(0)}")  // [1]

  plan = Plan.of(graph, groups)
  Console.print("{plan.order()}")  // [2, 1, 0]
  Console.print("{plan.redo([4])}")  // [1, 0]
}
```

Here the nodes 1, 3 and 4 are a knot, which is named 1. Node 0 needs that knot, and the knot needs node 2, so 2 comes first in the plan. For a large graph, use `stet build`, since `stet run` doesn't optimize.

A longer example is demo/main.stet, which finds the import cycles among named modules and plans their build. Run it from this folder with `stet run demo/main.stet`.

## What's proved, and what's only tested
A proof covers every graph of any size, and is about the code that really runs.

**These things are proved of a graph and its groups.** The claims are on `Graph.new` (core/digraph.stet) and `Groups.of` (core/groups.stet).
- `Graph.new` and `Groups.of` always finish, and never panic or overflow the stack. Each method of a `Groups` returns for every node of the graph.
- A graph is refused exactly when its node count is out of range or a link names a node that doesn't exist. The failure names the bad count, or else the first bad end.
- A graph holds every link that it was given, and no others. `graph.targets(node)` and `graph.sources(node)` list a node's links in the order that they were given.
- Two nodes share a group exactly when each can reach the other, and a group's name is its lowest node. `names`, `members` and `knots` list just what the table below says, lowest first, and `index_of` gives the group's position in `names()`.
- Every knot has a cycle, and no other group does. It starts at the name, can be walked, stays in its group, and is a shortest one through the name. It's a link to itself only in a group of one.
- A group's targets are exactly the other groups that its members link to, lowest first and each once. No target can reach back, so they form no cycle. `link_count` is their total.

**These things are proved of making a plan,** from any groups at all. The claims are in core/plan.stet.
- `Plan.of` never returns a plan from groups that don't fit the graph. "Planning the work", below, says what it means to fit.
- In any plan that it returns, no group comes before one that it needs, in the working order or in `redo`'s list.

**These things are proved of a plan,** once `Plan.of` has returned one for a graph and its own groups.
- Each method gives just what the table under "Planning the work" says. The order of your links, their repeats and earlier questions make no difference.
- In the working order, and in a list to redo, no group comes before one that it needs, even by way of others.
- A list to redo has every group that holds a changed node or can reach one, each once, and no other, whichever nodes are slow.
- `redo_slow_last` moves to the end just the slow groups in that list and the groups that need them. Those that move keep their working order, and so do the rest. With no slow nodes, the list is `redo`'s.
- A list to redo is refused exactly when a changed node or a slow node doesn't exist. The failure names the first such changed node, or else the first such slow one.
- No method panics or overflows the stack, for a node and a level that exist.

A plan's levels, which its working order and chains rest on, are **checked on every call** of `Plan.of`. The search that proposes them isn't proved. A proved check then compares each group with its targets, and `Plan.of` would panic before it let a wrong level through.

**These things are only tested.**
- `Plan.of` finishes for a graph and its own groups, and doesn't panic or overflow the stack. The tests include a plan that's a million levels deep. They also check that groups from an older graph give a plan if they still fit.
- No shape of graph takes quadratic time. That's tested on sixteen shapes, and on ten families of graphs that sit on the code's thresholds. A graph that's like none of those could still be slow.
- The rules for memory, below, hold on all of those graphs, and on eight more that are hard on memory.
- Several linked rings take at most a third longer than one, and a knot with a third of the linked nodes isn't left to one thread.
- A small question to a plan is cheap, even beside a giant knot.
- Real threads give the same answers as one does. That's tested on 1, 2, 3, 4 and 8 threads, and on up to 20 million nodes.
- Asking about a node or a level that doesn't exist causes a panic.

**The proofs have limits.**
- They say nothing about time or memory, and assume that neither runs out. A step that's only there for speed, such as trimming, would meet its claims by doing nothing.
- They take on trust Stet's compiler, the claims of its standard library and its `sorted` package, and its rule that a parallel loop gives a plain loop's result. It's by that rule that the number of threads can't matter.
- They don't say which of several equally short cycles is the example.
- For old groups that still fit, they don't say which groups are in a list to redo, or what order `redo_slow_last` puts them in.
- The code for over four billion links is proved, but has only run on small lists. The most nodes that it has run on is 600 million, in one sparse graph.

`stet add` reports some calls of `panic`, unproved guards and loops that may not terminate, since it counts them without running the proofs. Those checks stay in the code, but the claims above rule out all of them in `Graph.new`, `Groups.of` and a plan's methods.

## Using it
### Building a graph
`Graph.new(node_count, links)` builds a graph whose nodes are numbered from 0. A `Node` is a u32, and a graph has from 0 to `max_nodes` of them, which is 2^32 - 1. A graph with no nodes has no groups. Each `Link` has a `from` and a `to`. Links may come in any order, be repeated, or lead from a node to itself.

| A `Graph` has | Which is |
|-|-|
| `node_count()` | How many nodes it has |
| `link_count()` | How many links it was given, repeats included |
| `targets(node)` | The nodes that the node links to, in the order that the links were given, repeats included |
| `sources(node)` | The nodes that link to it, in the same way |

`Graph.new` fails with a `GraphError`, which prints as a sentence and has two cases.
- `:bad_node_count(count)` holds a node count that's out of range.
- `:unknown_node(bad)` means that the count is in range, but a link names a node that doesn't exist. It holds an `UnknownNode`, which has that `node` and the link's `position` in your list, counting from 0. If several links are bad, it names the first of them, and its `from` before its `to`.

### Finding the groups
`Groups.of(graph)` finds the groups, and can't fail. A method that takes a node answers for that node's group, so you can pass it any member.

| A `Groups` has | Which is |
|-|-|
| `names()` | Every group's name, lowest first |
| `knots()` | The names of the groups with several nodes, or with one that links to itself |
| `group_of(node)` | The name of the node's group |
| `index_of(node)` | That group's position in `names()`, for tables of your own |
| `members(node)` | That group's nodes, lowest first |
| `cycle(node)` | A shortest cycle through that group's name, which comes first. A link to itself only counts in a group of one. It's empty if the group isn't a knot |
| `targets(node)` | The names of the other groups that it links to, lowest first and each once. These links have no cycles |
| `link_count()` | How many such links there are in all |

Passing a node that isn't in the graph to a method of a `Graph` or a `Groups` causes a panic.

### Planning the work
In a plan, a link from a to b means that a needs b, and a knot is one job. `Plan.of(graph, groups)` makes one, which keeps all that it needs, so you can then drop the graph and the groups. As above, any member stands for its group, and groups are listed by name.

| A `Plan` has | Which is |
|-|-|
| `level_of(node)` | 0 if the group has no targets, and otherwise one more than the highest level among them |
| `level_count()` | How many levels there are, which is 0 for a graph with no nodes |
| `groups_on(level)` | The groups on that level, lowest name first |
| `order()` | The working order: every group once, by level from 0 up, and then by name |
| `sources(node)` | The other groups that link to it, lowest first and each once |
| `chain(node)` | A longest chain from the group down to level 0, with both ends. Each step goes to the lowest-named target that's exactly one level lower |
| `link_behind(from, to)` | Your own link from the one's group to the other's that starts at the lowest node, and of those, ends at the lowest. It's none if there's no such link, or they share a group |
| `redo(changed)` | Every group that holds a changed node or can reach one, each once, in working order. The nodes may come in any order, or be repeated |
| `redo_slow_last(changed, slow)` | The same groups, with the slow ones at the end, along with any that need them. See below |

If a changed node doesn't exist, both ways to redo fail with an `UnknownChange`, which has the first such `node` and its `position`. Otherwise, if a slow node doesn't exist, `redo_slow_last` fails with an `UnknownSlowNode`, which has the same fields, even if nothing changed. Elsewhere, a node or a level that doesn't exist causes a panic. No answer depends on the order of your links, on repeated links, or on earlier questions.

**`Plan.of` panics unless the groups fit the graph.** They fit if they have its number of nodes, and its links lead from one group to another for exactly the pairs that their `targets` list. A graph's own groups always fit. For any that don't, the panic says "these groups don't fit the graph". The rule doesn't look inside a group, so a link from a node to itself makes no difference, and a knot that has come apart may go unnoticed and stay one job. So find the groups again when the links change.

### Leaving the slow jobs until last
`redo_slow_last` also takes a list of slow nodes, and a group is slow if any of its members is. The slow groups go to the end of the list. Both the groups that move and those that don't keep their working order.

**A group that needs a slow one in the list moves with it,** even if it only needs it by way of others, since it can't be redone any sooner. So the list is still safe to work through from the top, but a quick job can be among the last.

```stet
import me/knots { Graph, Groups, Link, Plan }

fn main() {
  // 1, 2 and 3 need 0, and 4 needs 2.
  graph = Graph.new(5, [
    Link { from: 1, to: 0 }, Link { from: 2, to: 0 }, Link { from: 3, to: 0 },
    Link { from: 4, to: 2 },
  ])

  plan = Plan.of(graph, Groups.of(graph))
  Console.print("{plan.redo([0])}")  // [0, 1, 2, 3, 4]
  Console.print("{plan.redo_slow_last([0], [1])}")  // [0, 2, 3, 4, 1]
  Console.print("{plan.redo_slow_last([0], [2])}")  // [0, 1, 3, 2, 4], since 4 waits for 2
}
```

The slow nodes may come in any order, or be repeated. With none, the list is `redo`'s. A slow group that the change doesn't affect makes no difference, even to the groups that need it, so one list can serve a whole project.

### Threads
The package uses all cores, unless the environment variable `STET_CORES` limits them. Inside a server's request, Stet runs parallel loops on one thread.

## Memory
A graph takes 8 bytes a node and 8 a link, or 16 a node if it has over four billion links. Building it takes up to about 5.5 more a link, or 6.5 beyond 16 million nodes and 7.5 beyond 268 million. Building a graph of 10 million nodes and 100 million links peaks at 2.2 GB, of which 0.8 GB is its list of links.

**`Groups.of` needs up to 90 bytes a node and 16 a link,** beside the graph and including its answer. That's 2.5 GB for 10 million nodes with ten links each, where the worst such graphs that were found take 2.2 GB. Most take far less. Of the shapes below, numbered at random, `ring` takes 0.8 GB and `deps` 1.3 GB, but `crawl` only 0.2 GB. A small graph can go over the rule by a few MB.

A plan keeps 16 bytes a node, up to 8 a group, and 4 to 8 for each link between groups, or 16 more if either group has several nodes. **Making it also takes** up to 12 bytes a node, 32 for each of your links that leads into or out of a knot, and 12 for each of your other links. A repeated link counts each time. Most graphs take far less, as the last table below shows, since a link mostly costs that much when very many pile up on one group.

## Speed
These are seconds for 10 million nodes, on four cores of a busy shared machine, where times drift by a tenth or more. The caller reads each node's group, each knot's cycle and all the links between groups, on one thread.

| Shape | Links | `Graph.new` | `Groups.of` | Reading |
|-|-:|-:|-:|-:|
| `crawl`: pages in order, linking mostly within sites | 80M | 0.33 | 0.33 | 0.04 |
| `social`: followers of hubs, in no order | 100M | 0.67 | 0.22 | 0.05 |
| `deps`: dependencies on older nodes | 50M | 0.24 | 0.28 | 0.23 |
| `roads`: a map, numbered row by row | 24M | 0.08 | 0.19 | 0.02 |

It helps to number nodes that are near each other together. Numbered at random, `Groups.of` takes 0.6 s on `crawl`, 0.7 s on `roads` and over 6 s on `deps`. The next shapes are all numbered at random. The last column is the one-thread search in Stet's `graph` library, which finds only the groups, and no cycles or smaller graph.

| Shape | Links | `Graph.new` | `Groups.of` | Library |
|-|-:|-:|-:|-:|
| `dense`: random links | 80M | 0.6 | 0.14 | 6.0 |
| `twins`: two giant knots | 60M | 0.4 | 0.4 | 5.5 |
| `web`: a giant knot with fringes | 79M | 0.5 | 0.5 | 3.9 |
| `grid`: two-way streets | 40M | 0.3 | 0.8 | 4.2 |
| `crumbs`: small knots in small islands | 12M | 0.1 | 1.9 | 2.9 |
| `layers`: no cycles | 40M | 0.3 | 1.3 | 2.2 |
| `ladder`: one long line of small knots | 13M | 0.1 | 5.5 | 3.6 |
| `ring`: one long cycle | 10M | 0.1 | 6.3 | 4.2 |

What's left after the giant knots are taken out falls into *islands*, which have no links between them. An island is searched by one thread, so a graph that leaves one huge island, like the last two, gains little from more cores. The same goes for a giant knot that isn't spotted. The package looks for one from up to sixteen nodes, so in a graph that's numbered at random, expect that up to one time in eight for a knot with an eighth of the linked nodes, and one in a hundred for one with a quarter.

Several linked rings are one island too. On four cores, any number of them takes at most about a third longer than one `ring` of as many nodes.

### A plan's time
A caller who makes no plan pays nothing for plans. These are for the same 10 million nodes, in seconds. The last two columns are on one thread.

| Shape | Links between groups | `Plan.of` | It keeps | At its peak | `link_behind` for all of those links | `redo` of every group |
|-|-:|-:|-:|-:|-:|-:|
| `crawl` | 4M | 1.5 | 0.3 GB | 0.7 GB | 0.4 | 0.2 |
| `social` | 4M | 0.7 | 0.3 GB | 0.3 GB | 0.4 | 0.2 |
| `deps` | 48M | 1.1 | 0.6 GB | 0.7 GB | 7 | 1.3 |
| `roads` | 0.4M | 0.2 | 0.2 GB | 0.2 GB | 0.1 | 0.03 |

Numbered at random, `deps` takes about as long to plan. The slowest plans that were found take over 4 s: one path through all of the nodes, numbered at random, and a giant knot with 50 million links out of it. Checking that the groups fit adds up to about a fifth on these shapes. The most that it was found to add is as much again, where each group has hundreds of targets and every link is repeated a few times.

`level_of`, `level_count`, `groups_on`, `order` and `sources` take constant time, and `link_behind` is one binary search. `chain` costs as much as its answer. `redo` costs as much as the changed nodes, the groups that it lists and their sources, and a sort of its answer. `redo_slow_last` adds a pass over the slow nodes, and a second search of just the groups that move. With one node in a hundred slow, it takes 1.2 to 1.7 times as long as the table's `redo`.

## Working on the package
### How it works
The code is in core/, and its longer proofs are in core/proofs/.

`Graph.new` sorts the links by each end (link_sort.stet). It copies those that are in order already (in_order.stet), and first deals the others out to ranges of nodes (spool.stet). Then `Groups.of` takes these steps:
1. **Trim** the nodes with no way in or out (trim.stet). If links mostly lead to older nodes, or to newer ones, also trim the groups that have no way back into their batch of nearby nodes (nearby.stet).
2. **Extract the giant** (giant.stet, reach.stet). A pivot's knot is what it reaches both forward and backward. A narrow search is shared among lanes of nodes (lanes.stet), and a wide one takes a level at a time (wide_search.stet). A pivot that misses splits the nodes into those it reaches and the rest, and the next is tried in a part that could hide a giant. This repeats while the knots are giant.
3. **Trim again:** first the groups with no way into or out of their batch, which is a task that runs Tarjan's search, and then single nodes, in parallel rounds.
4. **Spread labels** (islands.stet) to split the leftovers into islands with no links between them.
5. **Share the islands** among threads as tasks (leftovers.stet), each of which runs Tarjan's search.
6. List the members (partition.stet), the links between groups (between.stet) and the cycles (cycles.stet).

The links between groups are written a batch of groups at a time (row_writer.stet). Each batch is given enough room (row_room.stet), copies its members' links (link_runs.stet), replaces their ends with names (renaming.stet) and sorts them. Then the batches are joined into one table (row_layout.stet).

`Plan.of` (plan.stet) lists each group's sources as step 6 lists its targets. One thread then proposes the levels from the bottom up (plan_levels.stet). Meanwhile the others check that the groups fit (fit.stet), and find the lowest link behind each step into or out of a group of several nodes (crossings.stet). If the groups fit, all of the threads check the levels. `redo` searches back along the sources (affected.stet), and `redo_slow_last` searches again from the slow groups in that list, to find all that move.

There are no locks or atomics. A thread writes only its own part of a list, and how work is cut up doesn't depend on the number of threads.

### Checking a change
Run `stet prove --thorough`, and then `stet test --thorough --scripts`. Proving the package from scratch takes about 40 minutes of processor time.

The tests check the proved rules again, in words that share nothing with the claims. Those in tests/ and laws.stet compare the package with the spec's own words on small graphs, and with plain versions (test/support/plain.stet and plain_plan.stet) on larger ones. The graphs come from test/support/shapes.stet and families.stet.

The scripts in test/ run built programs, to check real threads, the pace of each shape and very large plans. The scripts in slow/ check larger graphs, the rules for memory and the time for linked rings. They take minutes and depend on the machine, so run them by hand from this folder. Each says at its top what it checks.

To time your machine, run `stet build bench/load.stet -o tmp/load`, and then `tmp/load 10000000`, or `tmp/load 1000000 web ring` to choose the shapes. That gives the times in the first table under "Speed". bench/compare.stet and bench/plan.stet take the same arguments, and give those in the second and the third.
