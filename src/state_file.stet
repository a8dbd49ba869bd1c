// The state as it's written to disk. Most of its parts may be empty, so a state that had lost one
// would still decode, with a switch or a link freed. A checksum is saved with it for that reason.
import crc
import json { Json, RawJson }
import ./worker { State }

data Sealed { crc32: u32, state: RawJson }

Sealed is Json { is_saved = true }

// What's wrong with the file, in words that follow its name.
pub table Damage | description: LogLine {
  no_checksum    | "has no checksum that can be read"
  wrong_checksum | "doesn't match its checksum"
  not_a_state    | "doesn't hold a state that this release can read"
}

pub fn encode(state: State) -> Text {
  body = json.encode(state)
  "\{\"crc32\":{crc.crc32(0, body)},\"state\":{body}}"
}

pub fn decode(file: [u8]) -> State {
  // A state is only ever read from text that matches the checksum beside it.
  claim if succeeds {
    json.decode_saved<Sealed>(file) returns found
      and crc.crc32(0, found.state.text()) == found.crc32
      and json.decode_saved<State>(found.state.text()) returns state
      and identical(result, state)
  }

  sealed = json.decode_saved<Sealed>(file) catch _ { fail Damage.no_checksum }
  body = sealed.state.text()
  if crc.crc32(0, body) != sealed.crc32 { fail Damage.wrong_checksum }
  json.decode_saved<State>(body) catch _ { fail Damage.not_a_state }
}
