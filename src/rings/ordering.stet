// Puts the rings in the order of the report.
part of rings

// Sorts rings by their first members, except that those which differ in just one member are in the
// order of that member, wherever they begin.
fn in_source_order(take rings: List<Ring>, code: Program) -> List<Ring> {
  rings.sort_by_int(ring => ring.members[0].wait.site)

  // Each ring joins a group for each member, by a hash of all but that member's statement.
  var groups = Map<u64, List<(SiteId, Int)>>()
  for id, ring in rings {
    var whole: u64 = 0
    for member in ring.members { whole +%= member.hash(code, member.wait.site) }
    for member in ring.members {
      rest = whole -% member.hash(code, member.wait.site) +% member.hash(code, code.sites.size)
      groups.get_or_insert(rest, []).push((member.wait.site, id))
    }
  }

  var comes_before = List.filled(rings.size, List<Int>())
  for _, edit group in groups {
    group.sort()
    for at in 1..group.size { comes_before[group[at - 1].1].push(group[at].1) }
  }

  // Going backward moves a ring down to follow another, and leaves that other one in its place.
  last_first = List.filled_by(rings.size, id => id).reversed()
  order = Graph.of_lists(comes_before).postorder(last_first).reversed()
  var unplaced = List<Ring?>()
  for ring in take rings { unplaced.push(ring) }
  order.map(id => unplaced[id].take() else panic("an order has each ring once"))
}

fn Member.hash(self, code: Program, site: SiteId) -> u64 {
  var hash = splitmix.increment
  for part in [
    site,
    @withholds.without_mode().number(code),
    @wait.wants.without_mode().number(code),
  ] {
    hash = splitmix.mix(hash +% u64(part))
  }

  hash
}
