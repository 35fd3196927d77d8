// The message that takes the open questions to the client. It quotes their own sentences, since the
// client has never seen them numbered.
import ./brief { Brief }
import ./english
import ./quantity { disagree }
import ./questions { Question }
import ./wording

const greeting =
  "Thank you for your letter. Before we build anything, could you help us with these?"

// Why the client is asked, which only needs saying when two statements disagree.
pub fn background(brief: Brief, question: Question) -> Text? {
  claim (result is not none) == question.tally.is_disputed

  if not question.tally.is_disputed { return none }
  var statements = List<Text>()
  for mark in brief.marks {
    if mark.quantity_of(question.topic) is none or questions.standing(brief, mark) != :disputed {
      continue
    }

    statements.push_unique("“{brief.sentences[mark.span.sentence].text()}”")
  }

  said = brief.said(question.topic)
  for answer in brief.answers_on(question.topic) {
    if said.any(other => disagree(answer.quantity, other)) {
      statements.push_unique("“{wording.count(answer.topic, answer.quantity)}”")
    }
  }

  "We may have misunderstood, since you told us {english.listed(statements)}"
}

pub fn text(brief: Brief, asked: [Question]) -> Text {
  // No question is left out, and nor is the reason for one.
  claim every index, question in asked { result.contains(item(brief, index, question)) }

  var written = "Hello,\n\n{greeting}\n\n"
  for index, question in asked {
    invariant every i in 0..index { written.contains(item(brief, i, asked[i])) }

    written.add(item(brief, index, question))
  }

  written + "Many thanks!"
}

fn item(brief: Brief, index: Size, question: Question) -> Text {
  claim result.starts_with("{index + 1}. {wording.question(brief, question)}\n")
  claim if background(brief, question) is some(reason) { result.ends_with("{reason}\n\n") }

  asked = "{index + 1}. {wording.question(brief, question)}\n"
  if background(brief, question) is some(reason) { "{asked}   {reason}\n\n" } else { "{asked}\n" }
}
