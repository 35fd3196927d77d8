// Cuts the letter into the paragraphs and runs of words that are drawn.
import ./brief { Brief, Mark }
import ./letter { Span }

// A whole marked phrase, or else a single word.
pub data Piece { span: Span, mark: Mark? }

// The positions of each paragraph's sentences.
pub fn paragraphs(brief: Brief) -> List<List<Size>> {
  var found = List<List<Size>>()
  for index, sentence in brief.sentences {
    if not sentence.starts_paragraph and edit found.last() is some(paragraph) {
      paragraph.push(index)
    } else {
      found.push([index])
    }
  }

  found
}

pub fn of_sentence(brief: Brief, sentence: Size) -> List<Piece> {
  marks = brief.marks.filter(mark => mark.span.sentence == sentence)
  size = brief.sentences.get(sentence)?.words.size else 0
  var pieces = List<Piece>(), word: Size = 0
  while word < size {
    mark = copy marks.first_where(mark => mark.span.first == word)
    span = mark?.span else Span { sentence, first: word, last: word }
    word = span.last + 1
    pieces.push(Piece { span, mark })
  }

  pieces
}
