import random
import ./samples { after, hospital, hospital_wiring, names }

// The ICU has a window for the second hour, and a change may take ten minutes.
fn endangered_at(elapsed: Duration, dead: Str) -> Text {
  (wired, failed_links, now) = (hospital(), Set<Text>(), after(elapsed))
  windows = [Window { area: "icu", from: after(1h), until: after(2h) }]
  outlook = Outlook { network: wired, failed_links, windows, now, ends_by: now + 10m }
  outlook.endangered(names(dead)).join(" ")
}

test "a window has to cover the whole change" {
  expect endangered_at(1h - 1ms, "icu-1 icu-2") == "icu"
  expect endangered_at(1h, "icu-1 icu-2") == ""
  expect endangered_at(110m, "icu-1 icu-2") == ""
  expect endangered_at(110m + 1ms, "icu-1 icu-2") == "icu"
}

test "a window excuses no other area" {
  expect endangered_at(1h, "core-1 core-2") == "theatres lab"
}

test "an area that keeps a path needs no window" { expect endangered_at(0s, "icu-1 core-1") == "" }

test "the first unsafe switch is the one that trying each in turn would find" (seed: u32) {
  wiring = hospital_wiring()
  var rng = random.new(seed), switches = wiring.switches.map(name => "{name}")
  rng.shuffle(edit switches)
  dead = Set.of(switches.filter(_ => rng.below(8) == 0))
  failed_links = Set.of(wiring.links.keys().filter(_ => rng.below(8) == 0))
  (wired, now) = (hospital(), after(0s))
  windows = [Window { area: each("icu", "lab"), from: now, until: after(1h) }]
  outlook = Outlook { network: wired, failed_links, windows, now, ends_by: now + 10m }

  asked = switches[..rng.below(switches.size + 1)]
  expect outlook.first_unsafe(dead, asked)
    == asked.first_where(switch => not outlook.endangered(dead.union(names(switch))).is_empty())
}
