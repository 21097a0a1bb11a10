// Plans a graph with the groups that were found before some of its links changed.
import knots { Graph, Groups, Link, Plan }
import ../test/support/panics { panic_message }
import ../test/support/plain_plan
import ../test/support/shapes { LightShape }

// Each picks links by their positions, and nodes by their numbers, wrapping round. Most keep the
// number of links, and a swap keeps each node's too.
type Change =
  | add(u16, u16)
  | drop(u16)
  | turn(u16)
  | move_start(u16, u16)
  | move_end(u16, u16)
  | swap_ends(u16, u16)

fn Change.apply(self, node_count: Size, edit links: List<Link>) {
  (nodes, count) = (node_count, links.size)
  match self {
    :add(from, to) => links.push(Link { from: u32(from % nodes), to: u32(to % nodes) })
    _ if count == 0 => {}
    :drop(k) => _ = links.remove(k % count)
    :turn(k) => links[k % count] = Link { from: links[k % count].to, to: links[k % count].from }
    :move_start(k, from) => links[k % count].from = u32(from % nodes)
    :move_end(k, to) => links[k % count].to = u32(to % nodes)
    :swap_ends(j, k) => {
      (links[j % count].to, links[k % count].to) = (links[k % count].to, links[j % count].to)
    }
  }
}

// The links lead from one group to another for exactly the pairs that the groups' targets list.
fn fit(groups: Groups, links: [Link]) -> Bool {
  steps = links.map(link => (groups.group_of(link.from), groups.group_of(link.to)))
  listed = groups.names().flat_map(name => groups.targets(name).map(target => (name, target)))
  Set.of(steps.filter(((source, target)) => source != target)) == Set.of(listed)
}

fn expect_a_plan_only_if_fit(node_count: Size, before: [Link], changes: [Change]) {
  var links = copy before
  for change in changes { change.apply(node_count, edit links) }

  (graph, groups) = (Graph.new(node_count, links), Groups.of(Graph.new(node_count, before)))
  if fit(groups, links) {
    expect plain_plan.first_mistake(node_count, links, groups, Plan.of(graph, groups)) is none
  } else {
    expect panic_message(() => { _ = Plan.of(graph, groups) }) == "these groups don't fit the graph"
  }
}

type FewNodes = Int where 1 <= it <= 8

test "a small graph gets a plan exactly when its old groups fit" (
  node_count: FewNodes,
  pairs: List<(u8, u8)>,
  has_knots: Bool,
  changes: List<Change>,
) {
  var links = pairs.map(((a, b)) => Link { from: u32(a % node_count), to: u32(b % node_count) })
  if not has_knots { links.retain(link => link.from >= link.to) }
  for count in 1..=min(changes.size, 3) {
    expect_a_plan_only_if_fit(node_count, links, changes[..count])
  }
}

test "so does each shape, in three batches" (shape: LightShape, seed: u16, change: Change) {
  set_time_limit(120s)

  expect_a_plan_only_if_fit(600, shape.shuffled_links(600, seed), [change])
}
