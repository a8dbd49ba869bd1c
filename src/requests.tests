import ./samples { after, request }

fn tickets_for(edits: [Text]) -> List<Ticket> {
  List.filled_by(edits.size, number => {
    Ticket { number, arrived: after(0s), request: request("r{number}", "icu-1", edits[number]) }
  })
}

test "requests that agree, or have no setting in common, are combined" {
  (batch, contradicted) =
    combine(tickets_for([`{"vlan":"20"}`, `{"vlan":"20","qos":null}`, `{"mtu":"9"}`]))
  expect json.encode(batch.edits) == `{"vlan":"20","qos":null,"mtu":"9"}`
  expect batch.tickets.size == 3 and contradicted.is_empty()
}

test "all sides of a contradiction are left out whole, and the rest go ahead" {
  tickets =
    tickets_for([`{"mtu":"9","vlan":"20"}`, `{"qos":"on"}`, `{"vlan":"30"}`, `{"vlan":"20"}`])
  (batch, contradicted) = combine(tickets)
  expect json.encode(batch.edits) == `{"qos":"on"}`
  expect contradicted.map(ticket => ticket.number) == [0, 2, 3]
  expect contradicted[0].contradiction(Rivals(contradicted))
    == Contradiction { key: "vlan", rival_id: "r2", rival_requester: "ann" }
}

test "removing a setting contradicts giving it a value, even an empty one" {
  (batch, contradicted) = combine(tickets_for([`{"banner":null}`, `{"banner":""}`]))
  expect batch.tickets.is_empty() and contradicted.size == 2
}

type Key = a | b | c
type Value = x | y | removed

test "each ticket is told of its oldest rival, and of its own first setting that they dispute" (
  wishes: List<List<(Key, Value)>>,
) {
  tickets = tickets_for(wishes.filter(wish => not wish.is_empty()).map(wish => {
    edits: Edits = Map.of(wish, ((key, value)) => {
      (copy key.name, if value is :removed { none } else { some(copy value.name) })
    })

    json.encode(edits)
  }))

  (_, contradicted) = combine(tickets)
  for ticket in tickets {
    expected = tickets.flat_map(rival => {
      theirs = rival.request.settings
      disputed =
        ticket.request.settings.filter((key, value) => theirs.has(key) and theirs[key] != value)
      disputed.keys()
        .map(key => Contradiction { key, rival_id: rival.request.id, rival_requester: "ann" })
    })

    expect ticket.contradiction(Rivals(contradicted)) == expected.first()
  }
}
