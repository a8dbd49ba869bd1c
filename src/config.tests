import json

test "edits add, replace and remove settings, and the difference undoes all three" {
  previous = json.decode<Settings>(`{"vlan":"10","mtu":"1500","banner":""}`)
  after = edited(previous, json.decode<Edits>(`{"vlan":"20","banner":null,"qos":"on","x":null}`))
  expect after == json.decode<Settings>(`{"vlan":"20","mtu":"1500","qos":"on"}`)

  undo = difference(after, previous)
  expect json.encode(undo) == `{"qos":null,"vlan":"10","banner":""}`
  expect edited(after, undo) == previous
}
