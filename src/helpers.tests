// What the tests of several modules share.
import ./headers { Header }

// Replaces each ? with a byte that begins a character, and leaves that unfinished.
pub fn with_bad_bytes(text: Str) -> List<u8> {
  text.bytes.map(byte => if byte == '?' { 0xe2 } else { byte })
}

pub fn boat_header() -> Header { Header.read("grab,1,note,2,4,boat") }
