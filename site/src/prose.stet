// Words that serve several sizes at once, as in "Cast on 64 (72, 80) stitches".

// A list has a figure for each size, in order.
pub type Piece = shared(Text) | list(List<Text>)
pub type Prose = List<Piece>

// What a knitter reads if she takes one size's figure from every list.
pub spec fn as_read(words: [Piece], size: Int) -> [u8] {
  words.flat_map(piece => piece_as_read(piece, size))
}

spec fn piece_as_read(piece: Piece, size: Int) -> [u8] {
  match piece {
    :shared(text) => text.bytes
    :list(figures) => figures[size].bytes
  }
}

pub fn shared(take text: Text) -> Prose {
  claim every size: Int { as_read(result, size) == text }

  [:shared(text)]
}

pub fn list(take figures: List<Text>) -> Prose {
  claim every size, figure in figures { as_read(result, size) == figure }

  [:list(figures)]
}

// Whether every size has the same figure, which is then written once.
pub fn is_shared<T: Equal>(figures: [T]) -> Bool { figures.all(figure => figure == figures[0]) }

// A figure that's written the same way in a list as it is alone.
pub fn figure(take figures: List<Text>) -> Prose {
  require figures.size >= 1
  claim every size, own in figures { as_read(result, size) == own }

  if is_shared(figures) { shared(figures[0]) } else { list(figures) }
}

pub fn numerals(numbers: [Int]) -> Prose {
  require numbers.size >= 1
  claim every size, number in numbers { as_read(result, size) == signed_decimal(number) }

  figure(numbers.map(number => "{number}"))
}

pub fn for_size(words: [Piece], size: Size) -> Text {
  claim result == as_read(words, size)

  var text = ""
  for piece in words {
    match piece {
      :shared(part) => text.add(part)
      :list(figures) => text.add(figures[size])
    }
  }

  text
}

pub fn text(words: [Piece]) -> Text {
  words
    .map(piece => match piece {
      :shared(part) => part
      :list(figures) => "{figures[0]} ({figures[1..].join(", ")})"
    })
    .join("")
}
