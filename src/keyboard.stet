// Stands between the terminal and term_ui, so that an Esc that arrives together with another key
// isn't Esc. term_ui reads most such pairs as Alt and that key. But if the key begins with an Esc
// of its own, it may report the first one as Esc, as it does for Alt-Esc.
import screen_io { ScreenIo }
import tasks
import extra/tui

const escape: u8 = 0x1b

// term_ui waits just as long to see what follows an Esc.
const time_for_rest = 50ms

pub data Keyboard {}

pub Keyboard is ScreenIo {
  forward size, palette, is_full_screen, hold, release, draw, write, wait_for_resize, suspend

  fn read(self, max_bytes: Size) -> ScreenIo.read {
    first = ScreenIo.read(max_bytes)
    :bytes(bytes) = first else return first
    if not bytes.contains([escape, escape]) { return first }

    // The bytes may end partway through a key such as Alt-Right.
    rest = tasks.limit_waits(time_for_rest, () => ScreenIo.read(max_bytes - bytes.size))
    :bytes(without_paired_escapes(if rest is :bytes(more) { bytes + more } else { bytes }))
  }
}

// Leaves out each Esc that's next to another, unless it's part of a longer key.
fn without_paired_escapes(bytes: [u8]) -> List<u8> {
  var kept = List<u8>()
  for at, byte in bytes {
    is_paired = byte == escape and (bytes.get(at - 1) == escape or bytes.get(at + 1) == escape)
    if not (is_paired and starts_with_escape_key(bytes[at..])) { kept.push(byte) }
  }

  kept
}

fn starts_with_escape_key(bytes: [u8]) -> Bool {
  var parser = tui.InputParser.new(bytes.size)
  parser.push(bytes)
  parser.flush()
  parser.next() is some(:key(:escape, :plain))
}
