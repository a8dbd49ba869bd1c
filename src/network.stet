// The wiring graph, and which critical areas it keeps connected.
part proofs/network

import graph { Graph }
import json { Json }

// A switch's name is passed to the driver as an argument, so it mustn't look like an option.
pub type SwitchName = Text
  where not (it.is_blank() or it.starts_with("-") or it.starts_with("+") or it.has(0)),
    "can't be blank, begin with - or +, or contain NUL"

// The network as its file describes it. Links and areas are listed by name.
pub data Wiring {
  switches: List<SwitchName>,
  cores: List<Text>,
  links: Map<Text, (Text, Text)>,
  critical_areas: Map<Text, List<Text>>,
}

pub Wiring is Json

pub type WiringError = repeated_switch(Text) | unknown_switch(Text) | never_connected(area: Text)

pub WiringError is Shown {
  fn text(self) -> LogLine {
    match self {
      :repeated_switch(name) => "the switch {name} is listed twice"
      :unknown_switch(name) => "{name} isn't in the list of switches"
      :never_connected(area) => "the critical area {area} has no path to a core switch"
    }
  }
}

// A link, as seen from one of its ends. Switches are numbered by their places in the file.
type Hop { link: Text, to: Size }
type Switch { name: Text, is_core: Bool = false, hops: List<Hop> = [] }
type Area { name: Text, switches: List<Size> }

pub type Network { switches: List<Switch>, areas: List<Area>, links: Set<Text> }

// What is assumed not to carry traffic.
pub data Outage { switches: read Set<Text>, links: read Set<Text> }

// The file has the hop's link between these two switches, in either order.
spec fn Wiring.has_hop(self, from: Int, hop: Hop) -> Bool {
  0 <= from < @switches.size
    and hop.to < @switches.size
    and @links.get(hop.link) is some((one, other))
    and ((one == @switches[from] and other == @switches[hop.to])
      or (other == @switches[from] and one == @switches[hop.to]))
}

spec fn has_switches_of(wiring: Wiring, switches: [Switch]) -> Bool {
  switches.size == wiring.switches.size and every number, switch in switches {
    switch.name == wiring.switches[number] and switch.is_core == wiring.cores.has(switch.name)
  }
}

spec fn has_links_of(wiring: Wiring, switches: [Switch]) -> Bool {
  every number, switch in switches {
    every hop: Hop { switch.hops.has(hop) == wiring.has_hop(number, hop) }
  }
}

spec fn has_areas_of(wiring: Wiring, areas: [Area]) -> Bool {
  listed = wiring.critical_areas.entry_list()
  areas.size == listed.size and every i, area in areas {
    area.name == listed[i].key
      and area.switches.size == listed[i].value.size
      and every j, number in area.switches {
        number < wiring.switches.size and wiring.switches[number] == listed[i].value[j]
      }
  }
}

pub fn Network.new(wiring: Wiring) -> Network {
  // The graph has all the file's switches, cores, links and critical areas, and no others.
  claim if succeeds { has_switches_of(wiring, result.switches) }
  claim if succeeds { has_links_of(wiring, result.switches) }
  claim if succeeds { has_areas_of(wiring, result.areas) }

  // So the failure of a real link is never refused as a misspelling, and no other passes for one.
  claim if succeeds {
    every link: Text { result.has_link(link) == wiring.links.has(link) }
  }

  numbers = numbered(wiring.switches)
  var switches = unlinked_switches(wiring, numbers)
  add_links(edit switches, wiring, numbers)
  areas = wiring.critical_areas.map((name, members) => {
    Area { name, switches: numbers_of(numbers, members) }
  })

  network = Network { switches, areas, links: Set.of(wiring.links.keys()) }
  nothing = Set<Text>()
  if network.cut_off(Outage { switches: nothing, links: nothing }).first() is some(area) {
    fail WiringError.never_connected(area)
  }

  network
}

fn numbered(names: [SwitchName]) -> Map<Text, Size> {
  claim if succeeds { is_numbering(result, names) }

  var numbers = Map<Text, Size>()
  for number, name in names {
    if numbers.put(name, number) is not none { fail WiringError.repeated_switch(name) }
  }

  numbers
}

fn unlinked_switches(wiring: Wiring, numbers: Map<Text, Size>) -> List<Switch> {
  proved require is_numbering(numbers, wiring.switches)
  claim if succeeds { has_switches_of(wiring, result) }
  claim if succeeds {
    every switch in result { switch.hops.is_empty() }
  }

  var switches = wiring.switches.map(name => Switch { name })
  for at, name in wiring.cores {
    invariant every number, switch in switches {
      switch.name == wiring.switches[number]
        and switch.hops.is_empty()
        and switch.is_core == wiring.cores[..at].has(switch.name)
    }

    switches[number_of(numbers, name)].is_core = true
  }

  switches
}

fn add_links(edit switches: List<Switch>, wiring: Wiring, numbers: Map<Text, Size>) {
  proved require is_numbering(numbers, wiring.switches) and has_switches_of(wiring, switches)
  proved require every switch in switches { switch.hops.is_empty() }
  claim if succeeds {
    has_switches_of(wiring, switches) and has_links_of(wiring, switches)
  }

  for link, (one_end, other_end) in wiring.links {
    invariant every number, switch in switches {
      every hop: Hop {
        switch.hops.has(hop) == (not _rest.has(hop.link) and wiring.has_hop(number, hop))
      }
    }

    join(edit switches, link, number_of(numbers, one_end), number_of(numbers, other_end))
  }
}

fn join(edit switches: List<Switch>, link: Text, one: Size, other: Size) {
  claim switches.size == old switches.size
  claim every number, was in old switches {
    switches[number].name == was.name and switches[number].is_core == was.is_core
  }

  claim every number, was in old switches {
    every hop: Hop {
      switches[number].hops.has(hop)
        == (was.hops.has(hop)
          or (hop.link == link
            and ((number == one and hop.to == other) or (number == other and hop.to == one))))
    }
  }

  switches[one].hops.push(Hop { link, to: other })
  switches[other].hops.push(Hop { link, to: one })
}

fn numbers_of(numbers: Map<Text, Size>, names: [Text]) -> List<Size> {
  claim if succeeds {
    result.size == names.size and every i, name in names { numbers.get(name) == result[i] }
  }

  names.map(name => number_of(numbers, name))
}

fn number_of(numbers: Map<Text, Size>, name: Str) -> Size {
  numbers.get(name) else fail WiringError.unknown_switch(name)
}

pub fn Network.has_switch(self, name: Str) -> Bool { @switches.any(switch => switch.name == name) }

pub fn Network.has_area(self, name: Str) -> Bool { @areas.any(area => area.name == name) }

pub fn Network.has_link(self, name: Str) -> Bool { @links.has(name) }

spec fn Network.is_alive(self, outage: Outage, number: Int) -> Bool {
  0 <= number < @switches.size and not outage.switches.has(@switches[number].name)
}

spec fn Network.has_live_link(self, outage: Outage, from: Int, to: Int) -> Bool {
  0 <= from < @switches.size
    and any hop in @switches[from].hops { hop.to == to and not outage.links.has(hop.link) }
}

spec data Route { stops: List<Int> }

// A working path starts at a core switch, and uses only live switches and links.
spec fn Network.is_working_path(self, outage: Outage, route: Route, end: Int) -> Bool {
  stops = route.stops
  stops.size > 0
    and (every i in 0..stops.size { @is_alive(outage, stops[i]) })
    and @switches[stops[0]].is_core
    and stops[stops.size - 1] == end
    and every i in 1..stops.size { @has_live_link(outage, stops[i - 1], stops[i]) }
}

spec fn Network.has_working_path(self, outage: Outage, end: Int) -> Bool {
  opaque

  any route: Route { @is_working_path(outage, route, end) }
}

// True if `name` is a critical area, and no working path leads to any of its switches.
pub spec fn Network.is_cut_off(self, outage: Outage, name: Text) -> Bool {
  any area in @areas {
    area.name == name and every number in area.switches { not @has_working_path(outage, number) }
  }
}

// Returns the critical areas that the outage leaves without a working path.
pub fn Network.cut_off(self, outage: Outage) -> List<Text> {
  claim every name: Text { result.has(name) == @is_cut_off(outage, name) }

  reached = @reached(outage)
  @areas.filter(area => area.switches.all(number => not reached[number])).map(area => area.name)
}

// Returns each switch whose loss, on top of the outage, would take the last working path from an
// area that matters. Those are the area's dominators, so one search finds them all.
pub fn Network.bottlenecks(self, outage: Outage, matters: fn(Str) -> Bool) -> Set<Text> {
  // The graph's nodes are the switches, then the areas, and then a root that leads to each core.
  root = @switches.size + @areas.size
  var edges = List<(Int, Int)>()
  for number, switch in @switches {
    if outage.switches.has(switch.name) { continue }
    if switch.is_core { edges.push((root, number)) }
    for hop in switch.hops {
      if not outage.links.has(hop.link) { edges.push((hop.to, number)) }
    }
  }

  for at, area in @areas {
    for member in area.switches { edges.push((member, @switches.size + at)) }
  }

  paths = Graph.from_edges(root + 1, edges) else panic("each edge joins two of the nodes")
  dominators = paths.dominators(root)
  var found = Set<Text>()
  for at, area in @areas {
    if not matters(area.name) { continue }
    var node = @switches.size + at
    while dominators.immediate_dominator(node) is some(above) and above != root {
      found.add(@switches[above].name)
      node = above
    }
  }

  found
}

// Says for each switch whether a working path leads to it.
fn Network.reached(self, outage: Outage) -> List<Bool> {
  claim result.size == @switches.size
  claim every number, is_reached in result { is_reached == @has_working_path(outage, number) }

  var reached = List.filled(@switches.size, false), unexplored = List<Size>()
  for number, switch in @switches {
    invariant @marks_cores(outage, reached, number)

    if switch.is_core and not outage.switches.has(switch.name) {
      proof core_has_path(self, outage, number)
      reached[number] = true
      unexplored.push(number)
    }
  }

  while unexplored.pop() is some(from) {
    invariant @marks_cores(outage, reached, reached.size)
    invariant every n in unexplored { n < reached.size and reached[n] }
    invariant every n in 0..reached.size {
      if reached[n] { unexplored.has(n) or @marks_neighbors(outage, reached, n) }
    }

    @explore(outage, from, edit reached, edit unexplored)
  }

  prove every number in 0..reached.size {
    if @has_working_path(outage, number) { reached[number] }
  } by {
    marks_all_connected(self, outage, reached, number)
  }

  reached
}

// Marks the live neighbors of a switch that has been reached, and lists those that are new.
fn Network.explore(
  self,
  outage: Outage,
  from: Size,
  edit reached: List<Bool>,
  edit unexplored: List<Size>,
) {
  proved require @marks_only_connected(outage, reached) and from < reached.size and reached[from]
  proved require every n in unexplored { n < reached.size and reached[n] }
  claim @marks_only_connected(outage, reached) and @marks_neighbors(outage, reached, from)
  claim has_grown(old reached, old unexplored, reached, unexplored)

  for hop in @switches[from].hops {
    if reached[hop.to] or outage.links.has(hop.link) { continue }
    if outage.switches.has(@switches[hop.to].name) { continue }

    proof neighbor_has_path(self, outage, from, hop.to)
    reached[hop.to] = true
    unexplored.push(hop.to)
  }
}
