// The message that takes the open questions to the client. It quotes their own sentences, since the
// client has never seen them numbered.
import ./brief { Brief }
import ./english
import ./quantity_words { describe }
import ./questions { Question }
import ./wording

const greeting =
  "Thank you for your letter. Before we build anything, could you help us with these?"

// Why the client is asked, which only needs saying when two statements disagree.
pub fn background(brief: Brief, question: Question) -> Text? {
  if not question.tally.is_disputed { return none }
  var statements = List<Text>()
  for mark in brief.marks {
    if mark.quantity_of(question.topic) is none or questions.standing(brief, mark) != :disputed {
      continue
    }

    statements.push_unique("“{brief.sentences[mark.span.sentence].text()}”")
  }

  for answer in brief.answers_on(question.topic) {
    statements.push("“{describe(answer.quantity)}”")
  }

  "We may have misunderstood, since you told us {english.listed(statements)}"
}

pub fn text(brief: Brief, asked: [Question]) -> Text {
  var paragraphs: List<Text> = ["Hello,", greeting]
  for index, question in asked {
    reason = background(brief, question).map(it => "\n   {it}") else ""
    paragraphs.push("{index + 1}. {wording.question(question)}{reason}")
  }

  paragraphs.push("Many thanks!")
  paragraphs.join("\n\n")
}
