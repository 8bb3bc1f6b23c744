// Words that serve several sizes at once, as in "Cast on 64 (72, 80) stitches".

// A list has a figure for each size, in order.
pub type Piece = shared(Text) | list(List<Text>)
pub type Prose = List<Piece>

// What a knitter reads if she takes one size's figure from every list.
pub spec fn as_read(words: [Piece], size: Int) -> [u8] {
  words.flat_map(piece => piece_as_read(piece, size))
}

spec fn piece_as_read(piece: Piece, size: Int) -> [u8] {
  match piece {
    :shared(text) => text.bytes
    :list(figures) => (figures.get(size) else "").bytes
  }
}

pub fn shared(take text: Text) -> Prose {
  claim every size: Int { as_read(result, size) == text }

  [:shared(text)]
}

pub fn list(take figures: List<Text>) -> Prose {
  claim every size, figure in figures { as_read(result, size) == figure }

  [:list(figures)]
}

// Whether every size has the same figure, which is then written once.
pub fn is_shared<T: Equal>(figures: [T]) -> Bool { figures.all(figure => figure == figures[0]) }

// A figure that's written the same way in a list as it is alone.
pub fn figure(take figures: List<Text>) -> Prose {
  require figures.size >= 1
  claim every size, own in figures { as_read(result, size) == own }

  if is_shared(figures) { shared(figures[0]) } else { list(figures) }
}

pub fn numerals(numbers: [Int]) -> Prose {
  require numbers.size >= 1
  claim every size, number in numbers { as_read(result, size) == signed_decimal(number) }

  figure(numbers.map(number => "{number}"))
}

pub fn for_size(words: [Piece], size: Size) -> Text {
  claim result == as_read(words, size)

  var text = ""
  for piece in words {
    match piece {
      :shared(part) => text.add(part)
      :list(figures) => text.add(figures[size])
    }
  }

  text
}

pub fn text(words: [Piece]) -> Text { spans(words, none).map(span => span.text).join("") }

pub data Span { text: Text, is_marked: Bool = false }

// The printed words, cut where one size's figure starts and ends in each list.
pub fn spans(words: [Piece], marked: Size?) -> List<Span> {
  var found = List<Span>(), plain = ""
  for piece in words {
    match piece {
      :shared(part) => plain.add(part)
      :list(figures) => {
        for size, own in figures {
          plain.add(match size {
            0 => ""
            1 => " ("
            else => ", "
          })

          if size == marked {
            found.push(Span { text: replace(edit plain, "") })
            found.push(Span { text: own, is_marked: true })
          } else {
            plain.add(own)
          }
        }

        plain.add(")")
      }
    }
  }

  found + [Span { text: plain }]
}

test "a figure is marked by its index in the list, even if another is just like it" {
  words = shared("k") + numerals([8, 8, 9]) + shared(", p") + numerals([1, 1, 1])
  expect text(words) == "k8 (8, 9), p1"
  expect spans(words, 1)
    == [Span { text: "k8 (" }, Span { text: "8", is_marked: true }, Span { text: ", 9), p1" }]
}
