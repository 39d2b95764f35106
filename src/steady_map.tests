// The practice map holds still, whatever goes on below it.
import ./samples { kelapa_bay }
import ./screens { bay_screen, cells, desk_on, unsaved_screen }

// Returns the rows from the one below the title to the legend.
fn map_on(screen: Str) -> List<Text> {
  below_title = screen.cut_text("Kelapa Bay ·").1 else panic("there's no title")
  below_title.cut_text(`* reef " seagrass`).0.lines()[1..].map(line => "{line}")
}

// Whether the map has the height and the landmarks that it would open with, below this banner.
fn is_in_place(screen: Str, size: (Int, Int)) -> Bool {
  banner_rows = screen.cut_text("Kelapa Bay ·").0.count("\n")
  shown = map_on(screen)
  at_first = map_on(bay_screen("", (size.0, size.1 + 1 - banner_rows)))
  if shown.size != at_first.size { return false }

  for row in 1..shown.size {
    for column, glyph in cells(at_first[row], 0, size.0 * 5 / 9).char_list() {
      // The pointer may be on top of a landmark.
      if glyph is 'A'..='G' and not "{glyph}+".contains(cells(shown[row], column, 1)) {
        return false
      }
    }
  }

  true
}

test "drawing, ticking, undoing and setting a limit leave the map where it was" {
  size = each((80, 24), (100, 30), (170, 40))
  for start in ["", "ndg \reaf \rl50\r", "l50\rnaf\reaf\reaf\reaf\r"] {
    for keys in ["", "n", "nz", "nga\r", "t", "t ", "t \x1b", "u", "uu", "x", "l", "l0\r", "r\r"] {
      expect is_in_place(bay_screen(start + keys, size), size)
    }
  }
}

test "the longest words for an edge, with a refusal and the limit, still leave the map its rows" {
  screen = bay_screen("l50\rncg\recg \r")
  expect screen.contains("No water lies inside these edges.") and is_in_place(screen, (80, 24))
  expect screen.contains("beacon\n") and screen.contains("G\u{a0}the channel beacon")
}

test "the selected edge stays in view when the list of edges gives up a row" {
  screen = bay_screen("l50\rnaf\reaf\reaf\reaf\rl\ru" + each("", "l0\r"))
  expect screen.contains("> 4/4 ") and screens.limit_row_of(screen) is not none
}

test "a failed save doesn't move the map either" {
  keys = "l50\rnaf\r" + each("", "ncg", "t", "u", "l0\r")
  expect is_in_place(unsaved_screen(kelapa_bay(), [], keys), (80, 24))
}

const key_choices: List<Text> = [
  "n", "e", "m", "t", "x", "p", "d", "X", "u", "u", "g", "s", "a", "c", "z", " ", "\r", "\r", "\t",
  "\x1b", "\x7f", "\x1b[A", "\x1b[C", "ndg \r", "naf\r", "ecg\r", "l50\r", "l\r", "l0\r", "r\r",
]

test "whatever is pressed, only the banner's height moves the map" (choices: [u8; 16], wider: u8) {
  set_time_limit(120s)
  size = (80 + Int(wider) % 4 * 27, 24 + Int(wider) % 5)
  var desk = desk_on(kelapa_bay(), [], size)
  for choice in choices {
    screen = desk.press(key_choices[choice % key_choices.size])
    if desk.app.mode is not :comparing { expect is_in_place(screen, size) }
  }
}
