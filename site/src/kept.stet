// What's stored about each kept piece, and how the pieces get their numbers.
import json { Json }
import unicode
import ./notation

pub const max_name = 40

// A character is what someone would see as one, such as a letter with its accents.
pub type Name = Text where unicode.grapheme_count(it) <= max_name

pub fn name_from(typed: Str) -> Name? { Name.of(unicode.trim(typed)) }

expect name_from(" {"e\u{301}".repeat(40)}\u{a0}") == "e\u{301}".repeat(40)
expect name_from("e".repeat(41)) is none

// The piece is kept as text, so that one which this version can't read stays as it is. The name is
// plain text too, so that no new way of counting characters can cost anyone a piece. A deleted
// piece is only marked, so that its number isn't given out again.
pub data Kept { id: Text, number: Int, text: Text, name: Text = "", is_deleted: Bool = false }
pub Kept is Json { is_saved = true }

// Two tabs that keep the same piece at once give it the same id, and different pieces never share
// one.
pub fn Kept.new(number: Int, text: Str) -> Kept { Kept { id: "{number}/{text}", number, text } }

pub fn next_number(all: [Kept]) -> Int {
  claim every kept in all { kept.number < result }

  (all.map(kept => kept.number).max() else 0) + 1
}

// Adds the pieces from an earlier version's list, with the numbers that it showed. One that has
// been stored again since is left as it's stored.
pub fn with_listed(stored: [Kept], texts: [Text]) -> List<Kept> {
  claim stored.is_prefix_of(result)

  var all: List<Kept> = copy stored
  for index, text in texts.filter(text => notation.parse(text) is not none) {
    listed = Kept(index + 1, text)
    if not stored.any(kept => kept.id == listed.id) { all.push(listed) }
  }

  all
}

// Tabs that haven't heard from each other can give out the same number. This returns one of the
// pieces that have it, with a new one.
pub fn renumbered(all: [Kept]) -> Kept? {
  claim (result is none) == every later in 0..all.size {
    every earlier in 0..later { all[earlier].number != all[later].number }
  }

  claim if result is some(moved) {
    (every kept in all { kept.number < moved.number })
      and any kept in all { moved == Kept { ..kept, number: moved.number } }
  }

  for at, kept in all {
    if all[..at].any(other => other.number == kept.number) {
      return Kept { ..kept, number: next_number(all) }
    }
  }

  none
}
