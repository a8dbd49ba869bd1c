// Writes the worker's input, and the output that's expected of it, without using its own types.
// Each line comes with its newline.
import json

pub const bad_vlan = `{"vlan":"666"}`
pub const jumbo = `{"mtu":"9000"}`
pub const qos = `{"qos":"on"}`

// Reasons that several files expect.
pub const no_ping = "test failed: no ping"
pub const icu_at_risk = "no working path would be left to icu"
pub const at_limit = "the limit on changes at once has been reached"

// A request. `head` is its id, requester and switch.
pub fn ask(head: Str, edits: Str = `{"vlan":"20"}`) -> Text {
  "\{{members("type id requester switch", "request {head}")},\"settings\":{edits}}\n"
}

// A plan. `head` is its id and requester.
pub fn propose(head: Str, steps: [Str]) -> Text {
  "\{{members("type id requester", "plan {head}")},\"steps\":{steps_json(steps)}}\n"
}

// A window. `head` is its area, and the times that it begins and ends.
pub fn window(head: Str) -> Text { "\{{members("type area from until", "window {head}")}}\n" }

// A window that begins now.
pub fn approve(area: Str, length: Duration) -> Text {
  now = Clock.now()
  window("{area} {now} {now + length}")
}

// Any other message. `head` is its type, and the id, link, area or switch that it's about.
pub fn say(head: Str) -> Text {
  subject: Str = match head.cut(' ').0 {
    "withdraw" => "id"
    "link_down" | "link_up" => "link"
    "revoke_windows" => "area"
    "repaired" => "switch"
    else => panic("other messages have more members")
  }

  "\{{members("type {subject}", head)}}\n"
}

// Requests that only wait, since lab-1 has no window.
pub fn backlog(kilobytes: Int) -> Text {
  settings = "\{\"banner\":\"{"x".repeat(10_000)}\"}"
  List.filled_by(kilobytes / 10, n => ask("old{n} ann lab-1", settings)).join("")
}

// A notice. `head` is its event, and then those that it has of a line, id, requester and switch.
pub fn told(head: Str, reason: Str? = none, backout: [Str]? = none) -> Text {
  names: Str = match head.cut(' ').0 {
    "noted" | "refused" => "event line id requester"
    "switch_down" | "switch_up" => "event switch"
    else => "event id requester switch"
  }

  var all = members(names, head)
  if reason is some(text) { all.add(",\"reason\":{json.encode(copy text)}") }
  if backout is some(steps) { all.add(",\"backout\":{steps_json(steps)}") }
  "\{{all}}\n"
}

expect told("refused 3 a ann", "why")
  == `{"event":"refused","line":3,"id":"a","requester":"ann","reason":"why"}` + "\n"

// Each step is given as a switch, and then a space and its settings unless it sets VLAN 20.
fn steps_json(steps: [Str]) -> Text {
  objects = steps.map(step => {
    (switch, edits) = step.cut(' ')
    "\{\"switch\":\"{switch}\",\"settings\":{edits else `{"vlan":"20"}`}}"
  })

  "[{objects.join(",")}]"
}

// Pairs the words of `values` with those of `names`, as the members of a JSON object.
fn members(names: Str, values: Str) -> Text {
  var pairs = List<Text>()
  for at, value in values.words().list() {
    name = names.words().get(at) else panic("each value has a name")
    pairs.push(if name == "line" { "\"line\":{value}" } else { "\"{name}\":\"{value}\"" })
  }

  pairs.join(",")
}
