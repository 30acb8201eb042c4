import unicode
import ../testing/examples { ann, challenge_by, finished_trip }
import ./challenge { challenge_from }
import ./trip { Move }

test "a code never changes, since links that have been sent rely on that" {
  expect code_of(challenge_by("Ann", ann)) == "dbqsvkmfdstbpmkhgcjtjt"
}

test "a code reads back as it was written, and its length says nothing of the trip" (
  road: RoadNumber,
  typed: Text,
  moves: List<Move>,
) {
  name = Name.of(unicode.trim(unicode.first_graphemes(typed, 12))) else "Zoë & <b>"
  sent = challenge_from(road, name, finished_trip(road, moves)) else panic("it's over")
  expect read_code(road, code_of(sent)) == sent
  expect code_of(sent).size == 16 + 2 * name.size
}

test "a code can't be read if it's cut short, added to, changed or put on another road" {
  code = code_of(challenge_by(each("Ann", "Zoë & <b>"), ann))
  expect read_code(6, code) is none and read_code(66, "{code}jc") is none
  for at in 0..code.size {
    expect read_code(66, code[..at]) is none
    for letter in "{letters}aé".chars {
      changed = "{code[..at]}{letter}{code[at + 1..]}"
      expect (read_code(66, changed) is none) == (changed != code)
    }
  }
}

// A "." is an exit that wasn't reached, as are all after the plan's end.
fn forged(name: [u8], plan: Str) -> Text {
  steps = plan.pad_end(16, fill: '.')
  spell(66, name, steps.bytes.map(step => by_bits[".-sP".find(step) else panic("it's no step")]))
}

test "a code with the right checksum still has to have a name, and a finished trip within the rules" {
  for plan in ["PPPPPP", "ssssssss", "sssssssP", "----------------", "----------PPPPPP"] {
    expect read_code(66, forged("Bo", plan)) is not none
  }

  for plan in ["", "PPPPP", "PPPPPPP", "PPPPPP-", "sssPPPPPP", "PPP.PPP", "---------------"] {
    expect read_code(66, forged("Bo", plan)) is none
  }

  for name in ["", " Bo", "Bartholomew J"] { expect read_code(66, forged(name, "PPPPPP")) is none }
  expect read_code(66, forged([0xff], "PPPPPP")) is none
}

test "no text makes the reader panic" (text: Text, digits: List<u8>) {
  expect read_code(66, text) is none
  expect read_code(66, digits.map(it => "{Char(letters[it % 16])}").join("")) is none
}
