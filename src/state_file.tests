import ./samples { names }

// As earlier releases saved it. icu-1 is down, and lab-south has failed.
const parts: List<Text> = [
  `"waiting":[{"number":1,"arrived":"2027-01-08T04:13:58.677466Z","request":`
    + `{"id":"r3","requester":"cy","switch":"icu-2","settings":{"vlan":"30","mtu":null}}}]`,
  `"next_number":2`,
  `"jobs":{"icu-1":{"seniority":0,"tickets":[],"change":{"down":{"previous":{"vlan":"10"},`
    + `"cause":"no ping","problem":"timed out","since":"2027-01-08T04:13:58.685317Z"}}}}`,
  `"failed_links":["lab-south"]`,
  `"windows":[{"area":"lab","from":"2030-01-01T00:00:00.000Z","until":"2030-01-02T00:00:00.000Z"}]`,
  `"outbox":[{"event":"switch_down","switch":"icu-1","reason":"timed out"}]`,
]

fn object(members: [Text]) -> Text { "\{{members.join(",")}}" }

fn sample() -> State {
  body = object(parts)
  decode("\{\"crc32\":{crc.crc32(0, body)},\"state\":{body}}")
}

test "a state from an earlier release is read, if it has its checksum" {
  expect json.encode(sample()) == object(parts)
  expect sample().jobs["icu-1"].change is :down(_) and sample().failed_links == names("lab-south")
}

test "a state without a checksum is refused, whether it's whole or a part is missing or null" {
  expect decode(object(parts)) fails :no_checksum

  var left = parts
  (name, _) = left.remove(each(0..parts.size)).cut(':')
  expect decode(object(left)) fails Damage(_)
  expect decode(object(left + ["{name}:null"])) fails Damage(_)
}

test "an empty file or object isn't an empty state" {
  expect decode(each("", `{}`, "null", `{"state":{}}`, `{"crc32":0,"state":{}}`)) fails Damage(_)

  expect decode(encode(State {})) == State {}
}

test "any state reads back as it was saved" (state: State) { expect decode(encode(state)) == state }

// Without its previous settings, the switch would be freed by a test, and not by a rollback.
test "a state is refused if it has lost a failed link, or the settings to go back to" {
  lost = each(`"lab-south"`, `"previous":{"vlan":"10"},`, `"vlan":"10"`)
  expect decode(encode(sample()).replace(lost, "")) fails :wrong_checksum
}

test "a state is refused whichever stretch of it is lost" {
  file = encode(sample())
  edges = List
    .filled_by(file.size + 1, at => at)
    .filter(at => at == 0 or at == file.size or `{}[],`.has(file[at]))
  for i, from in edges {
    for to in edges[i + 1..] { expect decode(file[..from] + file[to..]) fails Damage(_) }
  }
}
