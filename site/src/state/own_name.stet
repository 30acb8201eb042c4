// The name that the player last sent a challenge under.
import storage
import ../rules/challenge { Name }

// Stet's notice of a failed save would cover the choices, and this isn't worth a warning.
live slot = storage.slot("name", "", area: :unsent, shows_notice: false)

pub live name = Name.of(@slot.value)

pub fn remember(chosen: Name) { @slot.set(chosen) }

pub fn read_again() { @slot.read_again() }
