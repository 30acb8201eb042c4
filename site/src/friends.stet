// The challenges that the player sends and takes up.
import storage
import ./rules/challenge { Name }

// Stet's notice of a failed save would cover the choices, and this isn't worth a warning.
live naming = storage.slot("name", "", area: :unsent, shows_notice: false)

// The name that the player last sent a challenge under.
pub live own_name = Name.of(@naming.value)

pub fn remember_name(name: Name) { @naming.set(name) }
