// The challenges that the player sends and takes up, and the friends' trips that come of them.
import storage
import ./rules/challenge { Challenge, challenge_from }
import ./rules/saved_friends { key_of, key_prefix, read_entries, read_entry, text_of }
import ./rules/road { RoadNumber }
import ./rules/roster { Roster }
import ./rules/top_friends { TopFriends, top_friends }
import ./state/address
import ./state/damage { set_aside }
import ./state/own_name
import ./travels

// These are the entries that the roster was last given, so that a move needn't read them again.
var last_seen = stored_entries()
var roster = Roster(read_entries(@last_seen))

// Taking up a link saves at once, which would clear the news of any damage before it was seen.
var damage_before_link = 0

live other_tabs = storage.watch(key_prefix, on.outside_change: catch_up())

pub live challenges_on_this_road = if address.road_number is some(number) {
  @roster.on_road(number)
} else {
  []
}

pub live all_challenges = @roster.challenges.values()
pub live has_unsaved_trips = not @roster.unsaved().is_empty()
pub live damaged_trips = max(@roster.saved.damaged.size, @damage_before_link)

pub live is_second_link = address.challenge is some(later)
  and later != own_challenge(later.road)
  and @roster.has_other_trip_for(later)

task take_up_on_begun_road {
  restart on address.challenge
  run while address.challenge is some(sent) and travels.book.roads.has(sent.road)

  take_up_once_recovered(address.challenge else return)
}

// What a link does depends on the player's name, trip and friends, so it needs them all back. Being
// an action, this goes on if the player leaves the link's address meanwhile.
action take_up_once_recovered(sent: Challenge) {
  queue if running

  await until travels.has_recovered
  travels.look_again()
  own_name.read_again()
  if travels.book.roads.has(sent.road) { take_up(sent) }
}

pub fn top_on(number: RoadNumber) -> TopFriends? { top_friends(travels.book, @roster, number) }

// The player has set out on this road, or made a move on it.
pub fn follow(number: RoadNumber) {
  if address.challenge is some(sent) and sent.road == number {
    // The link stays in the address, for the task above.
    if not travels.has_recovered { return }
    take_up(sent)
  }

  save()
  @damage_before_link = 0
  if address.road_number == number { drop_link(number) }
}

// Drops whatever the browser no longer has.
pub fn start_afresh() {
  @last_seen = stored_entries()
  @roster = Roster(read_entries(@last_seen))
}

fn take_up(sent: Challenge) {
  // No link changes a move of the player's, in this tab or in storage.
  claim travels.record never called and travels.set_out never called
  claim never uses Storage.set except [add_entry, remove_if_damaged]

  catch_up()
  if @roster.join(sent, own_challenge(sent.road)) {
    @damage_before_link = @damaged_trips
    save()
  }

  if address.challenge == sent and not @is_second_link { drop_link(sent.road) }
}

fn own_challenge(number: RoadNumber) -> Challenge? {
  challenge_from(number, try own_name.name, try travels.book.trip_on(number))
}

// A link stays in the address until its trip is saved, so that a reload brings the friend back.
fn drop_link(number: RoadNumber) {
  if not @has_unsaved_trips { address.drop_challenge(number) }
}

fn stored_entries() -> List<(Text, Text)> {
  keys = Storage.keys(:unsent).filter(key => key.starts_with(key_prefix))
  keys.filter_map(key => Storage.get(:unsent, key).map(text => (key, text)))
}

fn catch_up() {
  stored = stored_entries()
  if stored == @last_seen { return }

  // Storage may be cleared a key at a time, beginning with the logbook.
  if travels.book.roads.is_empty() { return start_afresh() }
  @roster.catch_up(read_entries(stored))
  @last_seen = stored
}

// It looks again first, since a tab that was frozen hasn't heard what the others have saved.
fn save() {
  catch_up()
  if not @has_unsaved_trips and @roster.saved.damaged.is_empty() { return }
  for key in @roster.saved.damaged { remove_if_damaged(key) }

  for sent in @roster.unsaved() { add_entry(sent) }

  catch_up()
}

fn add_entry(sent: Challenge) {
  // It fills only this friend's own key, and only while that's empty.
  claim before Storage.set_if_unchanged(area, key, replaced, written) {
    area == :unsent and key == key_of(sent) and replaced is none and written == text_of(sent)
  }

  claim before Storage.set_if_unchanged(_, key, _, _) { key.starts_with(key_prefix) }
  claim never uses Storage.set except [Storage.set_if_unchanged]

  _ = Storage.set_if_unchanged(:unsent, key_of(sent), none, text_of(sent))
}

fn remove_if_damaged(key: Str) {
  require key.starts_with(key_prefix)

  // An entry is removed only if it can't be read, and a copy of it has been kept.
  claim before remove_entry(removed) {
    removed == key
      and any Storage.get(area, looked_at) returned some(text) {
        area == :unsent
          and looked_at == key
          and read_entry(key, text) is none
          and last set_aside(text) returned true
      }
  }

  claim never uses Storage.set except [set_aside, remove_entry]

  text = Storage.get(:unsent, key) else return
  if read_entry(key, text) is none and set_aside(text) { remove_entry(key) }
}

fn remove_entry(key: Str) { _ = Storage.set(:unsent, key, none) }
