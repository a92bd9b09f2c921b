// Turns what was typed and ticked into a table of players, or says what's wrong with it.
import unicode
import ./players { Player, Players, Rival }
import ./race { most_players }

// Most names of this length fit beside a branch of the diagram, which shortens any that don't.
pub const longest_name = 12

pub table Problem | text: Str {
  too_few         | "A race needs at least two players."
  too_many        | "There are only four seats."
  blank_name      | "Everyone needs a name."
  long_name       | "A name can have up to 12 letters."
  same_name       | "Two players have the same name."
}

// Unicode counts this as a symbol, though it's drawn as a space.
const braille_space = '\u{2800}'

// This is a symbol too, which pasting can leave where a picture was. It's drawn as nothing.
const object_mark = '\u{FFFC}'

fn is_gap(c: Char) -> Bool { c.is_space() or c == braille_space }

// An accent has no width, but it can be seen on its letter.
fn is_invisible(c: Char) -> Bool {
  unicode.category(c) is :control | :format or unicode.is_default_ignorable(c) or c == object_mark
}

fn is_unseen(c: Char) -> Bool { is_gap(c) or is_invisible(c) or unicode.char_width(c) == 0 }

// Names that read alike have the same key.
fn key_of(player: Player) -> Text {
  var seen = ""
  for c in player.title().chars {
    if is_gap(c) { seen.push(' ') } else if not is_invisible(c) { seen.push_char(c) }
  }

  unicode.name_key(unicode.words(seen).join(" "))
}

pub fn has_namesakes(players: [Player]) -> Bool {
  claim result == any later in 0..players.size {
    any earlier in 0..later { key_of(players[earlier]) == key_of(players[later]) }
  }

  Set.of(players.map(key_of)).size < players.size
}

pub fn seat(typed: [Text], rivals: [Rival]) -> Players {
  claim if succeeds { not has_namesakes(result) }

  names = typed.map(name => Text(unicode.trim(name)))
  players = names.map(name => Player.person(name)) + rivals.map(rival => Player.rival(rival))
  if players.size > most_players { fail Problem.too_many }
  if names.any(name => name.chars.all(is_unseen)) { fail Problem.blank_name }
  if names.any(name => name.char_count() > longest_name) { fail Problem.long_name }
  if has_namesakes(players) { fail Problem.same_name }
  Players.of(players) else fail Problem.too_few
}

expect seat([" Ann "], [:wren]) == [Player.person("Ann"), :rival(:wren)]
expect seat(["Ann"], []) fails :too_few
expect seat(["Ann", "Bo"], [:mabel, :colonel, :wren]) fails :too_many
expect seat(["Ann", " "], []) fails :blank_name
expect seat(["Ann", "Bartholomew X"], []) fails :long_name
expect seat(["MABEL"], [:mabel]) fails :same_name
