// Which sculpture stands at each kind of attraction.
import ../rules/cards { Kind }
import ./drawing { Pen }
import ./sculptures/creatures
import ./sculptures/foods
import ./sculptures/objects
import ./sculptures/shape { Shape, draw_shape }

pub fn draw_sculpture(pen: Pen, kind: Kind) {
  for part in shapes_of(kind) { draw_shape(pen, part) }
}

fn shapes_of(kind: Kind) -> [Shape] {
  match kind {
    :lobster => creatures.lobster
    :teapot => objects.teapot
    :dinosaur => creatures.dinosaur
    :twine => objects.twine
    :doughnut => foods.doughnut
    :saucer => objects.saucer
    :jackalope => creatures.jackalope
    :duck => creatures.duck
    :pineapple => foods.pineapple
    :boot => objects.boot
    :whale => creatures.whale
    :hot_dog => foods.hot_dog
    :rocket => objects.rocket
    :cone => foods.cone
    :robot => objects.robot
    :gnome => creatures.gnome
    :chair => objects.chair
    :flamingo => creatures.flamingo
    :peach => foods.peach
    :carhenge => objects.carhenge
  }
}

test "no two kinds share a sculpture" {
  for kind in Kind.all {
    expect Kind.all.count(other => shapes_of(other) == shapes_of(kind)) == 1
  }
}
