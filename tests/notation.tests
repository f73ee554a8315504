// Rule 3, from the text that a user writes to the rows that they get. The prover's claims begin
// where the notation has been read, so these tests are all that check the reading.
import weave { Pattern }
import ./helpers { numbers }

// The positions of a row, counted from 1 as in the notation.
fn places_up_to(last: Size) -> List<Int> { List.filled_by(last, index => index + 1) }

// The positions, counted from 1, whose items stay where they are at each change of one pass.
fn unmoved(notation: Str, width: Size) -> List<List<Int>> {
  rows = Pattern.new(numbers(width), notation).expand(:passes(1)).rows
  List.filled_by(rows.size - 1, number => {
    places_up_to(width).filter(place => rows[number][place - 1] == rows[number + 1][place - 1])
  })
}

// The ringers' symbols, worked out and not copied: the digits, Eleven and Twelve, and then the rest
// of the alphabet but for I, O and X.
fn alphabet() -> List<Char> {
  var symbols = places_up_to(10).map(place => Char(u8('0') + u8(place % 10))) + ['E', 'T']
  for letter in u8('A')..=u8('Z') {
    if not "ETIOX".has(letter) { symbols.push(Char(letter)) }
  }

  symbols
}

test "each symbol holds its own position still, in either case" {
  place = each(1..=33)
  symbol = alphabet()[place - 1]
  written = "{each(symbol, symbol.lower_ascii())}"

  // On 35 items, an odd position can stay still alone. An even one needs both ends to stay too.
  expect unmoved(written, 35) == [if place % 2 == 1 { [place] } else { [1, place, 35] }]
  expect unmoved(written, place) == [if place % 2 == 1 { [place] } else { [1, place] }]
}

test "a number in parentheses can be any position" {
  place = each(1, 99, 255, 257, 1001, 65_537)
  expect unmoved("({place})", place + 2) == [[place]]
}

// On an even number of items, dropping such a position would turn its change into a cross.
test "a position just past the last is refused" {
  width = each(1..=32)
  written = each("{alphabet()[width]}", "({width + 1})")
  expect Pattern.new(numbers(width), written) fails :bad_notation(error)
    and error.reason == :no_such_position
}

test "no other character is taken for a position, a cross or a separator" {
  for code in 0..=255 {
    character = Char(u8(code))
    if alphabet().has(character.upper_ascii()) or "xX-. \t\r\n,".char_list().has(character) {
      continue
    }

    expect Pattern.new(numbers(40), "x{character}x") fails :bad_notation(error)
      and error.offset == 1
      and error.reason == :unknown_symbol
  }
}

// A change is drawn as its stretches, each so many swapping pairs and then a position that stays
// still. The rest of the row swaps too.
type Pairs = Int where 0 <= it <= 6
type Spelling = capital | small | number
data Stretch { pairs: Pairs, spelling: Spelling }
type Separator = dot | space | tab | line_break | several
data Drawn { stretches: List<Stretch>, omits_first: Bool, omits_last: Bool, separator: Separator }

type Mirroring = unmarked | mirrored | as_written
data Block { mirroring: Mirroring, first: Drawn, rest: List<Drawn> }

fn Drawn.places(self, width: Size) -> List<Int> {
  var places = List<Int>(), done = 0
  for stretch in @stretches {
    if done + 2 * stretch.pairs >= width { break }
    done += 2 * stretch.pairs + 1
    places.push(done)
  }

  if (width - done) % 2 == 1 { places.push(width) }
  places
}

fn Drawn.written(self, width: Size) -> Text {
  var places = @places(width)
  if places.is_empty() {
    return if @omits_first { "-" } else { "x" }
  }

  if @omits_first and places.size > 1 and places[0] == 1 { places.remove(0) }
  if @omits_last and places.size > 1 and places.last() == width { _ = places.pop() }

  var text = ""
  for index, place in places {
    symbol = alphabet().get(place - 1)
    text += match (symbol, @stretches.get(index)?.spelling else :capital) {
      (some(capital), :capital) => "{capital}"
      (some(capital), :small) => "{capital.lower_ascii()}"
      else => "({place})"
    }
  }

  text + [".", " ", "\t", "\r\n", " . "][Int(@separator)]
}

type Width = Int where 1 <= it <= 40

test "the positions that are written down are the ones that stay still" (
  width: Width,
  first: Block,
  rest: List<Block>,
) {
  var texts = List<Text>(), expected = List<List<Int>>()
  for block in [first] + rest {
    changes = [block.first] + block.rest
    mark = ["", "&", "+"][Int(block.mirroring)]
    texts.push(mark + changes.map(change => change.written(width)).join(""))
    for change in changes { expected.push(change.places(width)) }
    if block.mirroring == :mirrored or (block.mirroring == :unmarked and not rest.is_empty()) {
      for index in reverse 0..changes.size - 1 { expected.push(changes[index].places(width)) }
    }
  }

  expect unmoved(texts.join(", "), width) == expected
}
