// Works out a wild bird's move from nothing but the words that a person in its seat would have
// read. A real one that knew any more, such as where in the cave it was, would come to move
// differently.
import ./cave { Worth }
import ./chart { Mark }
import ./game { Move }
import ./grid { Spot }
import ./view { View }
import ./wild { choose_move }

// The words end with the news that it's this bird's turn.
pub fn move_from_words(name: Str, words: Str) -> Move {
  lines = words.lines()
  [.., perch, prompt] = lines else panic("there's no news")
  ["Round", round, "of", last_round, "Your", ..] =
    prompt.words().list() else panic("it isn't this bird's turn")
  turns_left = number_in(last_round) - number_in(round) + 1
  choose_move(
    if name.starts_with("Bold") { :bold } else { :shy },
    number_in(name),
    read_view(last_picture(lines), read_perch(perch)),
    read_nests(prompt),
    turns_left,
  )
}

fn number_in(text: Str) -> Int {
  text.bytes.filter(byte => byte.is_digit()).to_int() else panic("there's no number")
}

fn read_nests(prompt: Str) -> List<Worth> {
  score = prompt.cut_text("a score of ").1 else panic("there's no score")
  if score == "0." { return [] }
  (score.cut('(').1 else score).split('+').map(worth => Worth(number_in(worth)))
}

// A wild bird doesn't care whose a nest is.
fn read_perch(line: Str) -> Mark {
  if line.starts_with("You're on a free ledge") { return :ledge(number_in(line)) }
  if line.ends_with("'s nest.") { :nest(0) } else { :passage }
}

fn is_picture_row(line: Str) -> Bool { line.is_empty() or line.starts_with("  ") }

fn last_picture(lines: [Str]) -> List<Text> {
  end = lines.find_last_where(is_picture_row) else return ["  @"]
  above =
    lines[..end].find_last_where(line => not is_picture_row(line)) else panic("there's no dusk")
  lines[above + 1..end + 1].map(line => copy line)
}

fn read_view(picture: [Text], perch: Mark) -> View {
  symbols = picture.map(row => row.bytes.chunks(2).map(pair => pair[0]))
  here = find_symbol(symbols, '@') else panic("the bird isn't shown")
  View {
    rows: symbols.map(row => row.map(symbol => read_mark(symbol, perch))),
    here,
    entrance: find_symbol(symbols, '^') else here,
  }
}

fn find_symbol(symbols: [List<u8>], symbol: u8) -> Spot? {
  for y, row in symbols {
    if row.find(symbol) is some(x) { return Spot { x, y } }
  }

  none
}

fn read_mark(symbol: u8, perch: Mark) -> Mark? {
  match symbol {
    '@' => perch
    '#' => :rock
    '.' | '^' => :passage
    '?' => :faint_ledge
    '1'..='9' => :ledge(symbol - '0')
    'A'..='E' => :nest(symbol - 'A')
    else => none
  }
}
