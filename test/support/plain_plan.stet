// A plain version of a plan, in the ticket's own words. It takes the groups as given, since
// plain.stet checks those, and works the rest out from the list of links.
import knots { Groups, Link, Node, Plan }

// Says how the package's plan differs from the plain one, or returns none if they agree.
pub fn first_mistake(node_count: Size, links: [Link], groups: Groups, plan: Plan) -> Text? {
  model = Model(node_count, links, groups)
  model.mistake_in_sources(plan)
}

// A group's targets and sources are under its name, lowest first.
type Model { name_of: List<Node>, targets: List<List<Node>>, sources: List<List<Node>> }

fn Model.new(node_count: Size, links: [Link], groups: Groups) -> Model {
  name_of = List.filled_by(node_count, node => groups.group_of(u32(node)))
  var steps = links.map(link => (name_of[link.from], name_of[link.to]))
  steps.retain(((source, target)) => source != target)
  steps.sort()
  steps.dedup()

  var targets = List.filled(node_count, List<Node>())
  var sources = List.filled(node_count, List<Node>())
  for (source, target) in steps {
    targets[source].push(target)
    sources[target].push(source)
  }

  Model { name_of, targets, sources }
}

fn Model.mistake_in_sources(self, plan: Plan) -> Text? {
  for node, name in @name_of {
    // A giant's list is only read once.
    found = plan.sources(u32(node))
    if found.size != @sources[name].size or (node == name and found != @sources[name]) {
      return "node {node} has the wrong sources"
    }
  }

  none
}
