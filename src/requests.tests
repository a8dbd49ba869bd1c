import ./samples { after, request }

fn tickets_for(edits: [Str]) -> List<Ticket> {
  List.filled_by(edits.size, number => {
    Ticket { number, arrived: after(0s), request: request("r{number}", "icu-1", edits[number]) }
  })
}

test "requests that agree, or have no setting in common, are combined" {
  (batch, held) = combine(tickets_for([`{"vlan":"20"}`, `{"vlan":"20","qos":null}`, `{"mtu":"9"}`]))
  expect json.encode(batch.edits) == `{"vlan":"20","qos":null,"mtu":"9"}`
  expect batch.tickets.size == 3 and held.is_empty()
}

test "all sides of a contradiction are held whole, and the rest go ahead" {
  tickets =
    tickets_for([`{"mtu":"9","vlan":"20"}`, `{"qos":"on"}`, `{"vlan":"30"}`, `{"vlan":"20"}`])
  (batch, held) = combine(tickets)
  expect json.encode(batch.edits) == `{"qos":"on"}`
  expect held.map(ticket => ticket.number) == [0, 2, 3]
  expect held[0].contradiction(held)
    == Contradiction { key: "vlan", rival_id: "r2", rival_requester: "ann" }
}

test "removing a setting contradicts giving it a value, even an empty one" {
  (batch, held) = combine(tickets_for([`{"banner":null}`, `{"banner":""}`]))
  expect batch.tickets.is_empty() and held.size == 2
}
