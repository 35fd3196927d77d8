// Cuts the letter into the paragraphs and runs of words that are drawn.
import ./brief { Brief, Mark }
import ./letter { Span }

// A whole marked phrase, or else a single word.
pub data Piece { span: Span, mark: Mark? }

// The positions of each paragraph's sentences.
pub fn paragraphs(brief: Brief) -> List<List<Size>> {
  var found = List<List<Size>>()
  for index, sentence in brief.sentences {
    if not sentence.starts_paragraph and edit found.last() is some(paragraph) {
      paragraph.push(index)
    } else {
      found.push([index])
    }
  }

  found
}

pub fn of_sentence(brief: Brief, sentence: Size) -> List<Piece> {
  marks = brief.marks.filter(mark => mark.span.sentence == sentence)
  size = brief.sentences.get(sentence)?.words.size else 0
  var pieces = List<Piece>(), word: Size = 0
  while word < size {
    mark = copy marks.first_where(mark => mark.span.first == word)
    span = mark?.span else Span { sentence, first: word, last: word }
    word = span.last + 1
    pieces.push(Piece { span, mark })
  }

  pieces
}

// The words from `anchor` toward a word that the pointer or the keyboard has reached. A selection
// stops at the ends of its sentence, and short of any mark.
pub fn reach(brief: Brief, anchor: Span, sentence: Int, word: Int) -> Span {
  claim if brief.is_free(anchor) { brief.is_free(result) }

  var span = anchor
  while (sentence, word) > (span.sentence, span.last) {
    longer = Span { ..span, last: span.last + 1 }
    if not brief.is_free(longer) { break }
    span = longer
  }

  while (sentence, word) < (span.sentence, span.first) and span.first > 0 {
    longer = Span { ..span, first: span.first - 1 }
    if not brief.is_free(longer) { break }
    span = longer
  }

  span
}

fn all_spans(brief: Brief) -> List<Span> {
  List
    .filled_by(brief.sentences.size, index => of_sentence(brief, index))
    .flatten()
    .map(piece => piece.span)
}

pub type Step = next | previous | next_sentence | previous_sentence

// Where an arrow key takes the cursor. The first press puts it at the start of the letter.
pub fn step(brief: Brief, cursor: Span?, direction: Step) -> Span? {
  spans = all_spans(brief)
  from = cursor else return spans.first()
  found = match direction {
    :next => spans.first_where(it => from.is_before(it))
    :previous => spans.last_where(it => it.is_before(from))
    :next_sentence => spans.first_where(it => it.sentence > from.sentence)
    :previous_sentence => spans.last_where(it => it.sentence < from.sentence and it.first == 0)
  }

  found else from
}
