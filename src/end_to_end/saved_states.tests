// Saved states for the tests in this folder. Those with a fixed checksum are as an earlier release
// wrote them, and mustn't be changed.
import crc
import server/scenarios { write_file }

pub const ticket_r1 = `{"number":0,"arrived":"2027-01-08T06:00:00.000Z","request":`
  + `{"id":"r1","requester":"ann","switch":"icu-1","settings":{"vlan":"20"}}}`

// The rollback of icu-1 failed long ago.
pub const icu_is_down = `{"crc32":1330951911,"state":{"waiting":[],"next_number":1,"jobs":{"icu-1":`
  + `{"seniority":0,"tickets":[],"change":{"down":{"previous":{"mtu":"1500","vlan":"10"},`
  + `"cause":"test failed: no reply from the ward","problem":"read failed: no answer",`
  + `"since":"2020-01-01T00:00:00.000Z"}}}},"failed_links":[],"windows":[],"outbox":[]}}`

pub fn with_checksum(state: Str) -> Text { "\{\"crc32\":{crc.crc32(0, state)},\"state\":{state}}" }

// Writes the state that a crash left with these jobs, byte for byte as an earlier release did.
pub fn crash_with(crc32: u32, jobs: Str) {
  rest = `"failed_links":[],"windows":[],"outbox":[]`
  state = "\{\"waiting\":[],\"next_number\":2,\"jobs\":\{{jobs}},{rest}}"
  write_file("state/state.json", "\{\"crc32\":{crc32},\"state\":{state}}")
}

pub fn crash_in_batch_of_two() {
  crash_with(
    3228322261,
    `"icu-1":{"seniority":0,"tickets":[`
      + ticket_r1
      + `,{"number":1,"arrived":"2027-01-08T06:00:00.000Z","request":`
      + `{"id":"r2","requester":"bo","switch":"icu-1","settings":{"mtu":"9000"}}}],`
      + `"change":{"trying":[{"mtu":"1500","vlan":"10"},`
      + `{"target":{"mtu":"9000","vlan":"20"},"step":"testing"}]}}`,
  )
}
