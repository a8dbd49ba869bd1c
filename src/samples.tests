// The hospital that most tests use, and stand-ins for its switches.
import json
import ./change { Answer, Call }
import ./config { Edits, Settings }
import ./network { Network, Wiring }
import ./plans { Step }
import ./requests { Request }

pub const hospital_file: [u8] = embed "../demo/network.json"

pub fn hospital_wiring() -> Wiring { json.decode_strict<Wiring>(hospital_file) }
pub fn hospital() -> Network { Network.new(hospital_wiring()) }

// A slow model of connectivity that works straight from the file's names.
pub fn model_cut_off(wiring: Wiring, dead: Set<Text>, failed_links: Set<Text>) -> List<Text> {
  var live = Set.of(wiring.cores.filter(core => not dead.has(core)))
  for _ in wiring.switches {
    for link, (one, other) in wiring.links {
      if failed_links.has(link) or dead.has(one) or dead.has(other) { continue }
      if live.has(one) or live.has(other) { live.extend([one, other]) }
    }
  }

  wiring.critical_areas.filter((_, members) => not members.any(name => live.has(name))).keys()
}

pub fn names(words: Str) -> Set<Text> { Set.of(words.words().map(word => copy word)) }

// The time that long after a test began.
pub fn after(elapsed: Duration) -> Moment { Moment.epoch() + elapsed }

pub fn request(id: Str, switch: Str, edits: Str = `{"vlan":"20"}`) -> Request {
  Request { id, requester: "ann", switch, settings: json.decode<Edits>(edits) }
}

// A step with the same edits for each of these switches.
pub fn steps(switches: Str, edits: Str = `{"vlan":"20"}`) -> List<Step> {
  switches.words().map(switch => Step { switch, settings: json.decode<Edits>(edits) })
}

pub const factory_settings: Settings = Map.of_pairs([("vlan", "10"), ("mtu", "1500")])

// How a call to a fake switch goes.
pub type Luck = works | refused | reply_lost | half_applied | side_effect

// `running` is what's in effect, and `saved` is what was last confirmed.
pub data FakeSwitch { running: Settings = factory_settings, saved: Settings = factory_settings }

pub fn FakeSwitch.answer(edit self, call: Call, luck: Luck = :works) -> Answer {
  if luck is :refused { return :failed("refused") }
  match call {
    :read | :test => {}
    :confirm => @saved = @running
    :apply(edits) => for key, wanted in edits {
      if wanted is some(value) { @running[key] = value } else { @running.swap_remove(key) }
      if luck is :side_effect { @running["surprise"] = key }
      if luck is :half_applied { break }
    }
  }

  if luck is :reply_lost { return :failed("no reply") }
  if call is :read { :settings(@running) } else { :done }
}
