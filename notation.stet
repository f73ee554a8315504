// Reads place notation, in which ringers write down the positions that stay still at each change.
// README.md describes it.
import ./change { Change }

// The symbols for the first 33 positions. I and O look like digits, and X is a change of its own.
const symbols = "1234567890ETABCDFGHJKLMNPQRSUVWYZ"

// The offset counts bytes from the beginning of the notation.
pub data NotationError { notation: Text, offset: Int, reason: Reason }

pub table Reason    | explanation: Str {
  no_changes        | "a change is missing"
  unknown_symbol    | "this isn't a position, a cross or a separator"
  no_such_position  | "positions run from 1 to the number of items"
  not_ascending     | "the positions of a change have to ascend, so a dot may be missing"
  unpaired_position | "this change leaves a position with no neighbor to swap with"
}

NotationError is Shown {
  fn text(self) -> Text {
    "at offset {@offset} of \"{@notation}\": {@reason.explanation}"
  }
}

// Returns the changes that the notation stands for, in rows of this width.
pub fn parse(notation: Str, width: Size) -> List<Change> fails NotationError {
  claim if succeeds {
    result.size > 0 and every change in result { change.sources.size == width }
  }

  var reader = Reader { notation, offset: 0 }, changes = List<Change>()
  has_commas = notation.has(',')
  loop {
    decreases notation.size - reader.offset

    reader.skip_separators()
    is_mirrored = reader.accept("&") or (not reader.accept("+") and has_commas)
    block = reader.block(width)
    changes.extend(block)
    if is_mirrored { changes.append(block[..block.size - 1].reversed()) }
    if not reader.accept(",") { return changes }
  }
}

type Reader { notation: Str, offset: Size } where offset <= notation.size

// Reads the changes up to the next comma, or to the end.
fn Reader.block(edit self, width: Size) -> List<Change> fails NotationError {
  claim if succeeds {
    result.size > 0 and every change in result { change.sources.size == width }
  }

  var changes = List<Change>()
  @skip_separators()
  while @peek() is some(next) and next != ',' {
    decreases @notation.size - @offset

    changes.push(@change(width))
    @skip_separators()
  }

  if changes.is_empty() { fail @error(@offset, :no_changes) }
  changes
}

fn Reader.change(edit self, width: Size) -> Change fails NotationError {
  offset = @offset
  is_cross = @accept("xX-")
  still = if is_cross { Set<Int>() } else { @still_positions(width) }
  Change.new(width, still) catch _ { fail @error(offset, :unpaired_position) }
}

fn Reader.still_positions(edit self, width: Size) -> Set<Int> fails NotationError {
  var written = List<Int>()
  loop {
    decreases @notation.size - @offset

    offset = @offset
    position = @position() else break
    if not (0 <= position < width) { fail @error(offset, :no_such_position) }
    if written.last() is some(last) and last >= position { fail @error(offset, :not_ascending) }
    written.push(position)
  }

  if written.is_empty() { fail @error(@offset, :unknown_symbol) }

  // Ringers leave out the first and last positions where those would have nobody to swap with.
  var still = Set.of(written)
  if written[0] % 2 == 1 { still.add(0) }
  if (width - written[written.size - 1]) % 2 == 0 { still.add(width - 1) }
  still
}

// Reads a symbol, or a number in parentheses, and returns the position counted from 0.
fn Reader.position(edit self) -> Int? {
  next = try @peek()
  if next == '(' {
    (digits, rest) = @notation.bytes[@offset + 1..].cut(')')
    if rest is none { return none }
    number = try digits.parse_size_clamped()
    @offset += digits.size + 2
    return number - 1
  }

  position = try symbols.bytes.find(next.upper_ascii())
  @offset += 1
  position
}

fn Reader.peek(self) -> u8? { @notation.get(@offset) }

// Steps over the next character if it's one of these, and returns whether it was.
fn Reader.accept(edit self, characters: Str) -> Bool {
  next = @peek() else return false
  if not characters.bytes.has(next) { return false }
  @offset += 1
  true
}

fn Reader.skip_separators(edit self) {
  while @accept(". \t\r\n") { decreases @notation.size - @offset }
}

fn Reader.error(self, offset: Int, reason: Reason) -> NotationError {
  NotationError { notation: @notation, offset, reason }
}
