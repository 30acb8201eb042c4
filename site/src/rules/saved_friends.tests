import ../testing/examples { ann, bo, challenge_by, entry_of }

test "an entry never changes, since saved trips rely on that" {
  outcomes = List.filled(6, `"photographed"`) + List.filled(10, `"unreached"`)
  text = "\{\"road\":66,\"name\":\"Bo\",\"outcomes\":[{outcomes.join(",")}]}"
  expect entry_of(challenge_by("Bo", bo)) == ("friend/66/Bo", text)
  expect read_entry("friend/66/Bo", text) == challenge_by("Bo", bo)
}

test "any damage to an entry costs only its own trip" {
  (before, after) = (challenge_by("A/\n\"", bo), challenge_by("Ann", bo, road: 6))
  (key, text) = entry_of(challenge_by("Ann", ann))
  spoiled = each(
    "",
    "null",
    text[..text.size - 1],
    text.replace("66", "6"),
    text.replace("Ann", "Anne"),
    text.replace("stopped", "reversed"),
    text.replace("stopped", "photographed"),
    text.replace("photographed", "passed"),
    text.replace(`,"unreached"]`, "]"),
  )
  found = read_entries([entry_of(before), (key, spoiled), entry_of(after)])
  expect found.challenges.values() == [before, after] and found.damaged == [key]
}
