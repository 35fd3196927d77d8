// The client's letter, with its marks.
import /site/src/rules/letter { Sentence }
import /site/src/rules/meaning { Kind }
import /site/src/rules/pieces { Piece }
import /site/src/state/work

pub view LetterSheet() {
  <section class="desk" aria-label="The client's letter">
    <Legend/>
    <article class="sheet">
      for number, paragraph in pieces.paragraphs(work.brief) key number {
        <p>
          for index in paragraph { <SentenceText index={index}/> }
        </p>
      }
    </article>
  </section>
}

view Legend() {
  <ul class="legend" aria-label="Marks so far">
    for kind in Kind.all {
      <li class="ink-{kind.name}">
        "{kind.label} "
        <b>{work.brief.marks.count(mark => mark.meaning.kind() == kind)}</b>
      </li>
    }
  </ul>
}

view SentenceText(index: Size) {
  live parts = pieces.of_sentence(work.brief, index)

  sentence = work.brief.sentences.get(index) else return

  <span class="sentence" id="sentence-{index}">
    <sup>{index + 1}</sup>
    for piece in @parts key piece.span.first { <PieceText sentence={sentence} piece={piece}/> }
    "{sentence.ending} "
  </span>
}

view PieceText(sentence: Sentence, piece: Piece) {
  span = piece.span

  {sentence.words[span.first].before}
  if piece.mark is some(mark) {
    <mark class="ink-{mark.meaning.kind().name}">{sentence.phrase(span.first, span.last)}</mark>
  } else {
    <span class="word">{sentence.words[span.first].text}</span>
  }
}
