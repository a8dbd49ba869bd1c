{"type":"request","id":"r1","requester":"ann","switch":"icu-1","settings":{"vlan":"20"}}
{"type":"request","id":"r2","requester":"bo","switch":"icu-1","settings":{"mtu":null}}
{"type":"request","id":"r3","requester":"cy","switch":"icu-2","settings":{"vlan":"666","qos":"on"}}
{"type":"request","id":"r4","requester":"ann","switch":"office-1","settings":{"vlan":"30"}}
{"type":"request","id":"r5","requester":"bo","switch":"office-1","settings":{"vlan":"40"}}
{"type":"link_down","link":"lab-south"}
{"type":"request","id":"r6","requester":"cy","switch":"theatre-1","settings":{"qos":"on"}}
{"type":"plan","id":"p1","requester":"ann","steps":[{"switch":"core-2","settings":{"vlan":"20"}},{"switch":"theatre-2","settings":{"vlan":"20"}}]}
