// Which jobs are tried together: a job and those that it could push, which are either the ones
// after it or the ones before it. A pinned job passes no push on.
import graph { Graph }
import ./links { Link }

// A large group is slow to move, so only a few are tried. Every job is tried with this many.
const small_group = 12

// Returns groups of the jobs that `can_move`, with the larger first along each chain. In a group,
// each job comes after all those that push it.
pub fn find(links: [List<Frozen<Link>>], can_move: [Bool]) -> List<List<Size>> {
  later = groups_along(pushes(links, can_move, (job, link) => link.leader == job), links, can_move)
  earlier = groups_along(pushes(links, can_move, (job, link) => link.job == job), links, can_move)
  Set.of(later + earlier).keys()
}

// Returns the *families*: the jobs that `can_move`, with all those that links join them to. In a
// family, each job but the first is linked to one before it.
pub fn families(links: [List<Frozen<Link>>], can_move: [Bool]) -> List<List<Size>> {
  linked = pushes(links, can_move, (_, _) => true)
  var all = List<List<Size>>(), is_seen = List.filled(links.size, false)
  for first in 0..links.size {
    if not can_move[first] or is_seen[first] { continue }
    all.push(linked.mark_reached(edit is_seen, [first], (_, _) => true).map(job => Size(job)))
  }

  all
}

fn pushes(
  links: [List<Frozen<Link>>],
  can_move: [Bool],
  is_outward: fn(Size, Link) -> Bool,
) -> Graph {
  Graph.filled_by(links.size, (edit edges, job) => {
    // The job with the least slack, or that is earliest, is visited last, which puts it first in
    // the group.
    for link in links[job].sorted_by(
      each => (each.lags.least, each.early_at_lag(0) else panic("a lag of 0 changes nothing"))
    ) {
      other = link.other(job)
      if is_outward(job, link) and can_move[job] and can_move[other] { edges.add(other) }
    }
  })
}

fn groups_along(pushed: Graph, links: [List<Frozen<Link>>], can_move: [Bool]) -> List<List<Size>> {
  var groups = List<List<Size>>(), is_in_large = List.filled(links.size, false)
  leads = pushed.reverse_toposort() catch _ { panic("a file with a circle is refused") }
  for lead in leads.reversed() {
    if not can_move[lead] or links[lead].is_empty() { continue }
    all = pushed.postorder([Int(lead)]).reversed().map(job => Size(job))
    if all.size > small_group and 2 * all.count(job => is_in_large[job]) < all.size {
      for job in all { is_in_large[job] = true }
      groups.push(all)
    }

    reached = pushed.reachable([Int(lead)])
    groups.push(all.filter(job => reached.first_items(small_group).has(u32(job))))
  }

  groups
}
