// The hospital that most tests use.
import json
import ./config { Edits }
import ./network { Network, Wiring }
import ./requests { Request }

pub const hospital_file: [u8] = embed "../demo/network.json"

pub fn hospital_wiring() -> Wiring { json.decode_strict<Wiring>(hospital_file) }
pub fn hospital() -> Network { Network.new(hospital_wiring()) }

// A slow model of connectivity that works straight from the file's names.
pub fn model_cut_off(wiring: Wiring, dead: Set<Text>, failed_links: Set<Text>) -> List<Text> {
  var live = Set.of(wiring.cores.filter(core => not dead.has(core)))
  for _ in wiring.switches {
    for link, (one, other) in wiring.links {
      if failed_links.has(link) or dead.has(one) or dead.has(other) { continue }
      if live.has(one) or live.has(other) { live.extend([one, other]) }
    }
  }

  wiring.critical_areas.filter((_, members) => not members.any(name => live.has(name))).keys()
}

pub fn names(words: Str) -> Set<Text> { Set.of(words.words().map(word => copy word)) }

// The time that long after a test began.
pub fn after(elapsed: Duration) -> Moment { Moment.epoch() + elapsed }

pub fn request(id: Str, switch: Str, edits: Str = `{"vlan":"20"}`) -> Request {
  Request { id, requester: "ann", switch, settings: json.decode<Edits>(edits) }
}
