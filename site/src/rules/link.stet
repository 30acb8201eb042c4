// How a challenge is written in a link. Links that have been sent rely on this never changing.
//
// The code has four bytes of checksum, four for the trip and then the name. The trip is mixed with
// the checksum, so that trips that are alike don't look it.
import crc
import ./challenge { Challenge, Name, challenge_of }
import ./outcome { Outcome }
import ./road { RoadNumber, all_exits }

// Each stands for half a byte. With no digits or vowels, no code seems to hold a score or a word.
const letters = "bcdfghjkmnpqrstv"

// Each exit has two bits, which are its outcome's place in this list.
const by_bits: List<Outcome> = [:unreached, :passed, :stopped, :photographed]

// The road comes first, so that a link that's cut short still opens it.
pub fn address_of(challenge: Challenge) -> Text { "/?road={challenge.road}&c={code_of(challenge)}" }

pub fn code_of(challenge: Challenge) -> Text {
  spell(challenge.road, challenge.name, challenge.outcomes)
}

fn spell(road: RoadNumber, name: [u8], outcomes: [Outcome]) -> Text {
  var trip: u32 = 0
  for exit, outcome in outcomes {
    trip |= u32(by_bits.find(outcome) else panic("every outcome is listed")) << (2 * exit)
  }

  checksum = crc.crc32(0, concat(["{road} {trip} ", name]))
  var bytes = List<u8>(), code = ""
  bytes.put_be32(checksum)
  bytes.put_be32(trip ^ checksum)
  bytes.extend(name)
  for byte in bytes {
    code.push(letters[byte >> 4])
    code.push(letters[byte & 15])
  }

  code
}

pub fn read_code(road: RoadNumber, code: Str) -> Challenge? {
  // Nothing is read but the very code that a challenge on this road is written as.
  claim if result is some(found) { found.road == road and code_of(found) == code }

  var bytes = List<u8>()
  for pair in code.bytes.chunks(2) {
    [high, low] = pair else return none
    bytes.push(u8(16 * (try letters.find(high)) + (try letters.find(low))))
  }

  trip = (try bytes.be32(0)) ^ (try bytes.be32(4))
  name = try Name.of(try bytes[8..].utf8())
  found = try challenge_of(road, name, all_exits.map(exit => by_bits[(trip >> (2 * exit)) & 3]))
  if code_of(found) == code { found } else { none }
}
