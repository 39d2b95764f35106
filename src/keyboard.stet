// The terminal's bytes, on their way to being read as keys.
import screen_io { ScreenIo }

const escape: u8 = 0x1b

// Alt-Esc is sent as Esc twice. It's the one key with Alt that term_ui reads as plain keys, so it
// would take back ticks or leave the opening notice. This drops it before it's read.
pub data WithoutAltEscape {}

pub WithoutAltEscape is ScreenIo {
  forward size, palette, is_full_screen, hold, release, draw, write, wait_for_resize, suspend

  fn read(self, max_bytes: Size) -> ScreenIo.read {
    loop {
      received = ScreenIo.read(max_bytes)
      :bytes(sent) = received else return received
      kept = without_alt_escape(sent)
      if not kept.is_empty() { return :bytes(kept) }
    }
  }
}

// A key that comes straight after several Escs still counts as held with Alt. That takes two of
// them for a key such as an arrow, which begins with Esc and `[` or `O` anyway.
fn without_alt_escape(sent: [u8]) -> List<u8> {
  var kept = List<u8>(), escapes = 0
  for byte in sent {
    if byte == escape {
      escapes += 1
    } else {
      kept.grow_by(min(escapes, if byte is '[' | 'O' { 2 } else { 1 }), escape)
      kept.push(byte)
      escapes = 0
    }
  }

  if escapes == 1 { kept.push(escape) }
  kept
}
