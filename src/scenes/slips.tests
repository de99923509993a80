// Generated ways to mistype words, for the tests of names and of rewording.

type Slip { at: u8, kind: u8 }

// Ways to type or paste the same words, none of which shows on a page.
pub type Slips { first: Slip, others: List<Slip> }

const spaces: List<Text> = [" ", "  ", "\t", "\r\n", "\u{a0}", "\u{2009}", "\u{202f}", "\u{3000}"]
const invisibles: List<Text> = ["\u{ad}", "\u{200b}", "\u{2060}", "\u{feff}"]

pub fn Slips.retype(self, text: Str) -> Text {
  var letters: List<Text> = [""]
  for letter in text.chars { letters.push("{letter}") }
  letters.push("")

  var typed = copy letters
  for slip in [@first] + @others {
    at = Int(slip.at) % letters.size
    typed[at] = match letters[at] {
      "" | " " => spaces[Int(slip.kind) % spaces.size]
      "é" => "e\u{301}"
      else => letters[at] + invisibles[Int(slip.kind) % invisibles.size]
    }
  }

  typed.join("")
}
