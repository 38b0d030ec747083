// A host's sentence is built around an address, which the link has to be exactly.

const openings: [Str] = ["", "Join at ", "(", "link:", "“", "<", "http://old.example\n", "入口は"]
const paths: [Str] = ["", "/", "/r/7", "/r/7?pw=a1&x=2", "/a.b,c;d:e!f(g)h'i", "/r#7-", "/r?pw=7="]
const marks = ".,:;!?\"'’”“«»›」)]}>）】。、，：；！？،؛؟।…"
const spaces = " \t\n\r\u{B}\u{C}\u{85}\u{A0}\u{1680}\u{2003}\u{2009}\u{200B}\u{2028}\u{2029}\u{202F}\u{3000}\u{FEFF}"
const endings: [Str] = ["", "today", "or https://other.example/1"]

fn pick(among: Str, n: u8) -> Char { among.chars.list()[Int(n) % among.char_count()] }

fn link_in(text: Str) -> Text? { first_link(text).map(link => "{link}") }

test "the link is the address, whatever is written around it" (
  choices: [u8; 3],
  closing: List<u8>,
  space: u8?,
) {
  address: Text = "https://play.example{paths[Int(choices[0]) % paths.size]}"
  var text: Text = "{openings[Int(choices[1]) % openings.size]}{address}"
  for n in closing { text.push_char(pick(marks, n)) }
  if space is some(n) {
    text.add("{pick(spaces, n)}{endings[Int(choices[2]) % endings.size]}")
  }

  expect link_in(text) == address
}

test "each mark and each space ends the link by itself" {
  address = "https://play.example/r/7"
  for mark in marks.chars { expect link_in("{address}{mark}") == address }
  for space in spaces.chars { expect link_in("{address}{space}today") == address }
}

test "there's no link without an address" {
  for text in [
    "",
    "play.example/r/7",
    "http://play.example",
    "It starts with https://.",
    "https:// x",
  ] {
    expect link_in(text) is none
  }
}

test "any other character stays at the end of an address" {
  for c in "a7/=&#-_~+*@$%(".chars {
    expect link_in("https://play.example/r{c}") == "https://play.example/r{c}"
  }
}
