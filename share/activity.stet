// What children can do together.

pub table Activity | label: Str | doing: Str {
  play             | "Play"     | "playing"
  build            | "Build"    | "building"
  chat             | "Chat"     | "chatting"
}
