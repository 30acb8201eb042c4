import ../words

// Every friend's name in a sentence or a heading goes through this, since a link can bring any
// text.
pub view DriverName(name: Str) { <bdi>{words.name_text(name)}</bdi> }
