// Turns what was typed and ticked into a table of players, or says what's wrong with it.
import unicode
import ./players { Player, Players, Rival }
import ./race { most_players }

// Most names of this length fit beside a branch of the diagram, which shortens any that don't.
pub const longest_name = 12

pub table Problem | text: Str {
  too_few         | "A race needs at least two players."
  too_many        | "There are only four seats."
  blank_name      | "Everyone needs a name."
  long_name       | "A name can have up to 12 letters."
  same_name       | "Two players have the same name."
}

// Unicode counts this as a symbol, though it's drawn as a space.
const braille_space = '\u{2800}'

fn is_unseen(c: Char) -> Bool {
  c.is_space()
    or c == braille_space
    or unicode.char_width(c) == 0
    or unicode.is_default_ignorable(c)
}

pub fn has_namesakes(players: [Player]) -> Bool {
  keys = Set.of(players.map(player => unicode.name_key(player.title())))
  keys.size < players.size
}

pub fn seat(typed: [Text], rivals: [Rival]) -> Players {
  claim if succeeds { not has_namesakes(result) }

  names = typed.map(name => Text(unicode.trim(name)))
  players = names.map(name => Player.person(name)) + rivals.map(rival => Player.rival(rival))
  if players.size > most_players { fail Problem.too_many }
  if names.any(name => name.chars.all(is_unseen)) { fail Problem.blank_name }
  if names.any(name => name.char_count() > longest_name) { fail Problem.long_name }
  if has_namesakes(players) { fail Problem.same_name }
  Players.of(players) else fail Problem.too_few
}

expect seat([" Ann "], [:wren]) == [Player.person("Ann"), :rival(:wren)]
expect seat(["Ann"], []) fails :too_few
expect seat(["Ann", "Bo"], [:mabel, :colonel, :wren]) fails :too_many
expect seat(["Ann", " "], []) fails :blank_name
expect seat(["Ann", "Bartholomew X"], []) fails :long_name
expect seat(["MABEL"], [:mabel]) fails :same_name
