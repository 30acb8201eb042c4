// The cards that a road is dealt from. A kind says nothing of how good an attraction is, and an
// owner nothing of how much they fib: both are dealt afresh for every road.

pub table Kind | title: Str          | pitch: Str {
  lobster      | "Giant Lobster"     | "900 miles from the sea!"
  teapot       | "Leaning Teapot"    | "Pisa is worried!"
  dinosaur     | "Concrete Dinosaur" | "Older than it looks!"
  twine        | "Ball of Twine"     | "Still growing!"
  doughnut     | "Mighty Doughnut"   | "See the hole thing!"
  saucer       | "Crashed Saucer"    | "They don't want you to stop!"
  jackalope    | "Great Jackalope"   | "Science is baffled!"
  duck         | "Colossal Duck"     | "No bath can hold it!"
  pineapple    | "Big Pineapple"     | "Aloha, motorists!"
  boot         | "Lost Cowboy Boot"  | "Imagine the cowboy!"
  whale        | "Desert Whale"      | "Thar she sits!"
  hot_dog      | "Towering Hot Dog"  | "Frankly astounding!"
  rocket       | "Backyard Rocket"   | "Launching any day now!"
  cone         | "Everlasting Cone"  | "Unmelted since 1958!"
  robot        | "Tin Robot"         | "The future is next right!"
  gnome        | "Enormous Gnome"    | "The biggest little man!"
  chair        | "Giant's Chair"     | "Do not sit!"
  flamingo     | "Lawn Flamingo Rex" | "Pink beyond reason!"
  peach        | "Peach Water Tower" | "It's a peach. Honest!"
  carhenge     | "Sedan Stonehenge"  | "Parked by druids!"
}

pub table Owner | title: Str    | color: Literal {
  earl          | "Big Earl"    | "#c8402f"
  dot           | "Diner Dot"   | "#1d7a78"
  colonel       | "The Colonel" | "#2f4f96"
  velma         | "Miss Velma"  | "#86398b"
  gus           | "Honest Gus"  | "#a35c0e"
}
