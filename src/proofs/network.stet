// Why the graph is the file's, and why the search in Network.reached marks just the switches that
// have a working path.
part of network

// Each name maps to its place in the list, and nothing else is mapped.
spec fn is_numbering(numbers: Map<Text, Size>, names: [SwitchName]) -> Bool {
  (every number, name in names { numbers.get(name) is some(found) and found == number })
    and every name, number in numbers { number < names.size and names[number] == name }
}

spec fn Network.marks_only_connected(self, outage: Outage, reached: [Bool]) -> Bool {
  reached.size == @switches.size and every n in 0..reached.size {
    if reached[n] { @has_working_path(outage, n) }
  }
}

// The live core switches among the first `count` are marked.
spec fn Network.marks_cores(self, outage: Outage, reached: [Bool], count: Int) -> Bool {
  every n in 0..count {
    if @is_alive(outage, n) and @switches[n].is_core { reached[n] }
  }
}

spec fn Network.marks_end(self, outage: Outage, reached: [Bool], hop: Hop) -> Bool {
  outage.links.has(hop.link) or not @is_alive(outage, hop.to) or reached[hop.to]
}

spec fn Network.marks_neighbors(self, outage: Outage, reached: [Bool], from: Int) -> Bool {
  every hop in @switches[from].hops { @marks_end(outage, reached, hop) }
}

// The search has lost nothing, and has listed each newly marked switch as unexplored.
spec fn has_grown(
  was_reached: [Bool],
  was_unexplored: [Size],
  reached: [Bool],
  unexplored: [Size],
) -> Bool {
  reached.size == was_reached.size
    and (every n in was_unexplored { unexplored.has(n) })
    and (every n in unexplored { n < reached.size and reached[n] })
    and every n in 0..reached.size {
      if was_reached[n] { reached[n] } else { not reached[n] or unexplored.has(n) }
    }
}

proof fn core_has_path(network: Network, outage: Outage, core: Int) {
  require network.is_alive(outage, core) and network.switches[core].is_core
  claim network.has_working_path(outage, core)

  prove network.is_working_path(outage, Route { stops: [core] }, core)
}

proof fn neighbor_has_path(network: Network, outage: Outage, from: Int, to: Int) {
  require network.has_working_path(outage, from)
  require network.has_live_link(outage, from, to) and network.is_alive(outage, to)
  claim network.has_working_path(outage, to)

  prove every route: Route {
    if network.is_working_path(outage, route, from) { network.has_working_path(outage, to) }
  } by {
    prove network.is_working_path(outage, Route { stops: route.stops + [to] }, to)
  }
}

spec fn Network.is_fully_explored(self, outage: Outage, reached: [Bool]) -> Bool {
  reached.size == @switches.size
    and @marks_cores(outage, reached, reached.size)
    and every n in 0..reached.size {
      if reached[n] { @marks_neighbors(outage, reached, n) }
    }
}

proof fn marks_all_connected(network: Network, outage: Outage, reached: [Bool], end: Int) {
  require network.is_fully_explored(outage, reached) and network.has_working_path(outage, end)
  claim 0 <= end < reached.size and reached[end]

  // Every stop on a working path is marked, and so its last is.
  prove every route: Route {
    if network.is_working_path(outage, route, end) { 0 <= end < reached.size and reached[end] }
  } by {
    // This lemma spells out the induction.
    marks_each_stop(network, outage, reached, route, end, route.stops.size - 1)
  }
}

// By induction along the path: its first stop is a live core, and each later one is a live neighbor
// of a marked switch.
proof fn marks_each_stop(
  network: Network,
  outage: Outage,
  reached: [Bool],
  route: Route,
  end: Int,
  at: Int,
) {
  require network.is_fully_explored(outage, reached) and network.is_working_path(outage, route, end)
  require 0 <= at < route.stops.size
  claim reached[route.stops[at]]

  if at > 0 {
    marks_each_stop(network, outage, reached, route, end, at - 1)
  }
}
