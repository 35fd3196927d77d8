// The client's letter, with its marks. Words are selected by the pointer or by the arrow keys.
import /site/src/rules/meaning { Kind }
import /site/src/rules/mentions
import /site/src/rules/pieces { Piece }
import /site/src/rules/questions
import /site/src/rules/wording
import /site/src/state/selection
import /site/src/state/spotlight
import /site/src/state/work
import ./answer_list { AnswerList }
import ./mark_form { MarkPanel }
import ./remnant { Remnant }

pub view LetterSheet() {
  <section
    id="letter"
    class="desk"
    class.selecting={selection.stage != :resting}
    class.tracing={spotlight.traced is not none}
    aria-label="The client's letter"
    aria-describedby="letter-keys"
    tabindex="0"
    on.keydown={if event.target_is_self { press_key(event) }}
  >
    <Legend/>
    <Guidance/>
    <article class="sheet">
      for number, paragraph in pieces.paragraphs(work.brief) key number {
        <p>
          for index in paragraph { <SentenceText index={index}/> }
        </p>
      }
    </article>
    <AnswerList/>
    <p id="letter-keys" class="sr-only">
      "The arrow keys move through the words, Shift selects several, and Enter marks them."
    </p>
    <p class="sr-only" role="status">{spoken_cursor()}</p>
  </section>
  if selection.stage == :marking and selection.span is some(span) {
    <MarkPanel key={"{span.sentence} {span.first} {span.last}"} span={span}/>
  }
}

fn press_key(event: KeyEvent) {
  match event.key {
    "ArrowRight" if event.shift => selection.extend_by(1)
    "ArrowLeft" if event.shift => selection.extend_by(-1)
    "ArrowRight" => selection.step(:next)
    "ArrowLeft" => selection.step(:previous)
    "ArrowDown" => selection.step(:next_sentence)
    "ArrowUp" => selection.step(:previous_sentence)
    "Enter" | " " => selection.open_form(selection.span else return)
    "Escape" => selection.close_form()
    else => return
  }

  event.prevent_default()
}

fn spoken_cursor() -> Text {
  span = selection.span else return ""
  if not span.fits(work.brief.sentences) { return "" }
  mark = work.brief.mark_at(span) else return work.brief.phrase(span)
  spoken = "{work.brief.phrase(span)}. {mark.meaning.kind().label}: {wording.meaning(work.brief, mark.meaning)}"
  wording.with_remnant(work.brief, mark, spoken)
}

view Guidance() {
  if work.is_storage_unreadable {
    <p class="alert danger" role="alert">
      "The briefs that were saved in this browser couldn't be read, so this is the example instead."
    </p>
  }
  <p class="how">
    if work.is_untouched_example {
      "This example is half done. Click “room” in sentence 10 to go on, or any part of the diagram to see where it came from."
    } else {
      "Click a word, or drag across a phrase, to mark it. Click a mark to change it or to comment on it."
    }
  </p>
}

view Legend() {
  <ul class="legend" aria-label="Marks so far">
    for kind in Kind.all {
      <li class="ink-{kind.name}">
        "{kind.label} "
        <b>{work.brief.marks.count(mark => mark.meaning.kind() == kind)}</b>
      </li>
    }
  </ul>
}

view SentenceText(index: Size) {
  live parts = pieces.of_sentence(work.brief, index)
  live mentioned = mentions.in_sentence(work.brief, work.vocabulary, index).map(it => it.span)
  live selected = if selection.span?.sentence == index { selection.span } else { none }

  sentence = work.brief.sentences.get(index) else return

  <span class="sentence" id="sentence-{index}">
    <sup>{index + 1}</sup>
    for piece in @parts key piece.span.first {
      is_selected = @selected is some(span) and span.overlaps(piece.span)
      <span class.selected={is_selected and @selected?.first != piece.span.first}>
        {sentence.words[piece.span.first].before}
      </span>
      <PieceText
        piece={piece}
        text={sentence.phrase(piece.span.first, piece.span.last)}
        is_selected={is_selected}
        is_mention={@mentioned.any(span => span.overlaps(piece.span))}
      />
    }
    "{sentence.ending} "
  </span>
}

// Words aren't controls of their own. The letter as a whole takes the keys.
view PieceText(piece: Piece, text: Str, is_selected: Bool, is_mention: Bool) {
  span = piece.span

  if piece.mark is some(mark) {
    <mark
      role="presentation"
      id={selection.element_id(span)}
      class="ink-{mark.meaning.kind().name} {questions.standing(work.brief, mark).name}"
      class.selected={is_selected}
      class.commented={not work.brief.comments_on(span).is_empty()}
      class.lit={spotlight.lit == mark.meaning.subject()}
      on.pointerenter={
        selection.drag_over(span)
        spotlight.hover(mark.meaning.subject())
      }
      on.pointerleave={spotlight.hover(none)}
      on.click={selection.open_form(span)}
    >
      {text}
    </mark>
    <Remnant mark={mark}/>
  } else {
    <span
      role="presentation"
      id={selection.element_id(span)}
      class="word ink-thing"
      class.selected={is_selected}
      class.mention={is_mention}
      on.pointerdown={
        if event.button == 0 and not event.touch { selection.start_drag(span, event.shift) }
      }
      on.pointerenter={selection.drag_over(span)}
      on.click={if selection.stage == :resting or not is_selected { selection.open_form(span) }}
    >
      {text}
    </span>
  }
}
