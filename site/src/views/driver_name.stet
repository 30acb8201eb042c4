import ../words

// Every name in a sentence or a heading goes through this, since a link can bring any text at all.
pub view DriverName(name: Str) { <bdi>{words.name_text(name)}</bdi> }
