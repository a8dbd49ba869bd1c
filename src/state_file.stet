// The state as it's written to disk. Most of its parts may be empty, so a state that had lost one
// would still decode, with a switch or a link freed. A checksum is saved with it for that reason.
import crc
import json { Json, RawJson }
import ./worker { State }

data Sealed { crc32: u32, state: RawJson }

Sealed is Json { is_saved = true }

pub data Damaged { why: Text }

pub Damaged is Shown {
  fn text(self) -> LogLine { "the saved state is damaged: {@why}" }
}

pub fn encode(state: State) -> Text {
  body = json.encode(state)
  "\{\"crc32\":{crc.crc32(0, body)},\"state\":{body}}"
}

pub fn decode(file: [u8]) -> State {
  // A state is only ever read from text that matches the checksum beside it.
  claim if succeeds {
    json.decode_saved<Sealed>(file) returns found
      and crc.crc32(0, found.state.text()) == found.crc32
      and json.decode_saved<State>(found.state.text()) returns state
      and identical(result, state)
  }

  sealed = json.decode_saved<Sealed>(file) catch e { fail Damaged { why: "{e}" } }
  body = sealed.state.text()
  if crc.crc32(0, body) != sealed.crc32 { fail Damaged { why: "its checksum doesn't match" } }
  json.decode_saved<State>(body)
}
