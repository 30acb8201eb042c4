import ../testing/examples { ann, bo, challenge_by, entry_of }
import ./saved_friends { read_entries }

test "a road has its own friends, who are known by their exact names and listed in order" {
  var roster = Roster(read_entries([]))
  for name in ["Zoë", "ann", "Émile", "Bo", "Ann", "Zoe"] {
    expect roster.join(challenge_by(name, bo), none)
  }

  expect roster.join(challenge_by("Ann", ann, road: 7), none)
  expect roster.on_road(66).map(it => it.name) == ["Ann", "ann", "Bo", "Émile", "Zoe", "Zoë"]
  expect roster.on_road(7) == [challenge_by("Ann", ann, road: 7)] and roster.on_road(8) == []
}

test "a link is the player's own only if it has both their name and their trip" {
  var roster = Roster(read_entries([]))
  own = challenge_by("Ann", ann)
  expect not roster.join(own, own)
  expect roster.join(challenge_by("Bo", ann), own) and roster.join(challenge_by("Ann", bo), own)
}

test "the first trip stands, unless another tab saved a different one before it was saved" {
  (first, later, other) =
    (challenge_by("Ann", ann), challenge_by("Ann", bo), challenge_by("Bo", bo))
  var roster = Roster(read_entries([]))
  expect roster.join(first, none) and roster.join(other, none) and not roster.join(later, none)
  expect roster.has_other_trip_for(later) and not roster.has_other_trip_for(first)
  expect roster.unsaved() == [first, other]
  roster.catch_up(read_entries([entry_of(later)]))
  expect roster.on_road(66) == [later, other] and roster.unsaved() == [other]
  expect roster.has_other_trip_for(first)
}
