import json
import ./samples { hospital, hospital_wiring, model_cut_off, names }

fn areas_lost(dead: Str, failed: Str) -> Text {
  (switches, links) = (names(dead), names(failed))
  hospital().cut_off(Outage { switches, links }).join(" ")
}

test areas_lost {
  "", ""                         => ""
  "icu-1 theatre-2 office-1", "" => ""
  "icu-1 icu-2", ""              => "icu"
  "icu-1 core-2", ""             => "icu"
  "icu-1", "icu-south"           => "icu"
  "theatre-1", "lab-south"       => "lab"
  "core-1 core-2", ""            => "icu theatres lab"
}

type Node = a | b | c | d | e | f

test "any wiring agrees with the slow model, with loops and parallel links" (
  links: List<(Node, Node, Bool)>,
  cores: List<Node>,
  areas: List<(Node, Node)>,
  dead_nodes: List<Node>,
) {
  var wiring = Wiring {
    switches: Node.all.map(node => SwitchName(node.name)),
    cores: cores.map(node => copy node.name),
    links: Map(),
    critical_areas: Map(),
  }

  var failed = Set<Text>()
  for i, (one, other, has_failed) in links {
    wiring.links["link {i}"] = (one.name, other.name)
    if has_failed { failed.add("link {i}") }
  }

  for i, (one, other) in areas { wiring.critical_areas["area {i}"] = [one.name, other.name] }
  for area in model_cut_off(wiring, Set(), Set()) {
    expect Network.new(wiring) fails :never_connected(_)
    wiring.critical_areas.swap_remove(area)
  }

  dead = Set.of(dead_nodes.map(node => copy node.name))
  expect Network.new(wiring).cut_off(Outage { switches: dead, links: failed })
    == model_cut_off(wiring, dead, failed)

  excused = model_cut_off(wiring, dead, failed) + ["area 0"]
  vital = Set.of(Node.all.map(node => copy node.name)).filter(name => {
    model_cut_off(wiring, dead.union(names(name)), failed).any(area => not excused.has(area))
  })

  outage = Outage { switches: dead, links: failed }
  expect Network.new(wiring).bottlenecks(outage, area => area != "area 0") == vital
}

test "a mistake in the wiring is refused" {
  wiring = hospital_wiring()
  expect Network.new(Wiring { ..wiring, switches: ["a", "a"] }) fails :repeated_switch("a")
  expect Network.new(Wiring { ..wiring, cores: ["x"] }) fails :unknown_switch("x")
  expect Network.new(Wiring {
    ..wiring,
    links: Map.of_pairs([("l", ("icu-1", "x"))]),
  }) fails :unknown_switch("x")

  expect Network.new(Wiring {
    ..wiring,
    critical_areas: Map.of_pairs([("ward", ["x"])]),
  }) fails :unknown_switch("x")

  expect Network.new(Wiring { ..wiring, cores: [] }) fails :never_connected("icu")
  expect json.try_decode<List<SwitchName>>(each(`["-f"]`, `["+1"]`, `[" "]`, `["a\u0000"]`)) is none
}
