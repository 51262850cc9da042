// What the tests of several modules share.
import ./headers { Header }
import ./unmixer { Unmixer }

// Neither of its end members, fine and coarse, has grains in the middle of its three bins.
pub fn gap() -> Unmixer { Unmixer.open("testdata/gap.txt") }

// A byte to put at some position in a line, or none to cut the line short there.
pub data Damage { position: u8, byte: u8? }

pub fn Damage.done_to(self, line: [u8]) -> List<u8> {
  var damaged = copy line
  at = Int(@position) % line.size
  if @byte is some(replacement) { damaged[at] = replacement } else { damaged.truncate(at) }
  damaged
}

// Replaces each ? with a byte that begins a character, and leaves that unfinished.
pub fn with_bad_bytes(text: Str) -> List<u8> {
  text.bytes.map(byte => if byte == '?' { 0xe2 } else { byte })
}

pub fn boat_header() -> Header { Header.read("grab,1,note,2,4,boat") }
