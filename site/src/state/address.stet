// The address, which says what road is being shown and may have a challenge for it.
import router
import ../rules/link { read_code }
import ../rules/road { RoadNumber }

pub live road_asked_for = router.query("road")
pub live road_number = RoadNumber.of(@road_asked_for?.to_int() else 0)

live code = router.query("c")

pub live challenge = if @road_number is some(number) and @code is some(code) {
  read_code(number, code)
} else {
  none
}

pub live has_unreadable_challenge = @code is not none and @challenge is none

pub fn go_to(number: RoadNumber) {
  if @road_number != number { router.push("/?road={number}") }
}

// Leaves the road's plain address.
pub fn drop_challenge(number: RoadNumber) {
  if @code is not none { router.replace("/?road={number}") }
}
