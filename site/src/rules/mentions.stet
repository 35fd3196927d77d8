// Finds where the letter mentions things that have been marked, even where it has no mark.
import ./brief { Brief }
import ./english
import ./letter { Span }

pub data Mention { span: Span, thing: Text }

// Each way that the letter has been seen to name a thing, such as "student" for a pupil.
pub fn vocabulary(brief: Brief) -> Map<Text, Text> {
  var terms = Map<Text, Text>()
  for mark in brief.marks {
    if mark.meaning is :thing(name) { terms[english.noun(brief.phrase(mark.span))] = name }
  }

  for mark in brief.marks {
    if mark.meaning is :thing(name) { terms[name] = name }
  }

  terms
}

// They're in the order of the sentence. Words inside another kind of mark aren't counted.
pub fn in_sentence(brief: Brief, terms: Map<Text, Text>, sentence: Size) -> List<Mention> {
  words = brief.sentences.get(sentence)?.words else return []
  marks = brief.marks.filter(mark => mark.span.sentence == sentence)
  nouns = words.map(word => english.noun(word.text))
  var found = List<Mention>()
  for mark in marks {
    if mark.meaning is :thing(thing) { found.push(Mention { span: mark.span, thing }) }
  }

  var taken = marks.map(mark => mark.span)
  for extra_words in [2, 1, 0] {
    for last in extra_words..words.size {
      span = Span { sentence, first: last - extra_words, last }
      thing = terms.get(nouns[span.first..last + 1].join(" ")) else continue
      if taken.any(other => other.overlaps(span)) { continue }
      taken.push(span)
      found.push(Mention { span, thing })
    }
  }

  found.sorted_by(mention => mention.span.first)
}
