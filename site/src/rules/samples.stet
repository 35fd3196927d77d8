// The worked example that a first visit opens on, and some letters to practice on.
import ./brief { Brief, Comment }
import ./letter { Span }
import ./meaning { Meaning, Property, Relationship, Topic }
import ./quantity_words

const music_school = """
  Dear team,

  I run a small music school, and our paper register has finally beaten me. For each pupil we keep a single name, and one or more phone numbers. Pupils attend up to three classes a term, and get one grade in each.

  A class has a title, and needs at least four pupils to run. Every class is taught by exactly one teacher. Our tutors take any number of classes, and I need an email address for each of them.

  We also lend out instruments, which we know by their serial numbers. A student may borrow at most one instrument. Classes usually meet in one room, and each room has a name and a seat count.

  Oh, and the big Saturday classes are shared by several teachers. Could you build us something before the autumn?

  Warm regards,
  Marguerite Okafor
  """

const vet_surgery = """
  Hello,

  We are a vet surgery with far too many filing cabinets. Every customer has a name, an address and up to two phone numbers. A customer owns one or more pets, and each pet belongs to exactly one client. For a pet we write down its name, its species and its age.

  Pets come in for appointments, which have a start time and a fee. An appointment is handled by one vet. During an appointment we may prescribe several medicines, each at its own dose, and of course the same medicine is given in many appointments.

  When couples split up, a dog can end up with two owners. Operations always take at least two vets.

  Thanks,
  Dr. Ines Baptista
  """

const film_festival = """
  Hi all,

  Our film festival has outgrown its spreadsheet. Each film has a title, a running time and several genres. A film is directed by at least one director, and some directors bring us many movies.

  A screening shows exactly one film in one venue, and has a start time. Visitors buy up to six tickets, and every ticket is for one screening and has a price. We only ask a guest for an email address.

  On shorts night, a screening shows five or six films. Our patrons are visitors too, and can buy any number of tickets.

  Cheers,
  Tomasz
  """

pub table Practice | title: Str      | text: Str {
  vets             | "Vet surgery"   | vet_surgery
  festival         | "Film festival" | film_festival
}

const attending = Relationship { from: "pupil", verb: "attend", to: "class" }
const teaching = Relationship { from: "class", verb: "be taught by", to: "teacher" }
const borrowing = Relationship { from: "pupil", verb: "borrow", to: "instrument" }
const name = Property { owner: :thing("pupil"), name: "name" }
const phone = Property { owner: :thing("pupil"), name: "phone number" }
const grade = Property { owner: :relationship(attending), name: "grade" }

// It's left unfinished on purpose. The rooms aren't marked, and the tutors aren't merged.
pub fn worked_example() -> Brief {
  var brief = Brief("Music school", music_school)
  mark(edit brief, 3, "pupil", :thing("pupil"))
  count(edit brief, 3, "a single", :property(name))
  mark(edit brief, 3, "name", :property(name, :text))
  count(edit brief, 3, "one or more", :property(phone))
  mark(edit brief, 3, "phone numbers", :property(phone, :text))
  mark(edit brief, 4, "attend", :relationship(attending))
  count(edit brief, 4, "up to three", :forward(attending))
  mark(edit brief, 4, "classes", :thing("class"))
  count(edit brief, 4, "one", :property(grade))
  mark(edit brief, 4, "grade", :property(grade, :text))
  mark(edit brief, 5, "title", text_of("class", "title"))
  count(edit brief, 5, "at least four", :backward(attending))
  mark(edit brief, 6, "is taught by", :relationship(teaching))
  count(edit brief, 6, "exactly one", :forward(teaching))
  mark(edit brief, 6, "teacher", :thing("teacher"))
  mark(edit brief, 7, "tutors", :thing("tutor"))
  count(edit brief, 7, "any number of", :backward(teaching))
  mark(edit brief, 7, "email address", text_of("tutor", "email address"))
  mark(edit brief, 8, "instruments", :thing("instrument"))
  mark(edit brief, 8, "serial numbers", text_of("instrument", "serial number"))
  mark(edit brief, 9, "student", :thing("pupil"))
  count(edit brief, 9, "may", :forward(borrowing))
  mark(edit brief, 9, "borrow", :relationship(borrowing))
  count(edit brief, 9, "at most one", :forward(borrowing))
  count(edit brief, 11, "several", :forward(teaching))
  comment(
    edit brief,
    5,
    "at least four",
    "Good catch. But can a class be on the books before it has four? This may be a rule for running one, and not for storing one.",
  )
  brief
}

fn comment(edit brief: Brief, number: Int, phrase: Str, text: Str) {
  span =
    find(brief, number - 1, phrase) else panic("the example comments on words that aren't there")
  brief.add_comment(Comment { span, author: "Priya", text }) catch _ {
    panic("the words were found")
  }
}

fn text_of(thing: Str, property: Str) -> Meaning {
  :property(Property { owner: :thing(thing), name: property }, :text)
}

fn count(edit brief: Brief, number: Int, phrase: Str, topic: Topic) {
  quantity = quantity_words.read(phrase) else panic("the example has a quantity that can't be read")
  mark(edit brief, number, phrase, :quantity(topic, quantity))
}

fn mark(edit brief: Brief, number: Int, phrase: Str, meaning: Meaning) {
  span = find(brief, number - 1, phrase) else panic("the example marks words that aren't there")
  brief.add_mark(span, meaning) catch _ { panic("the example's marks overlap") }
}

pub fn find(brief: Brief, sentence: Size, phrase: Str) -> Span? {
  extra_words = phrase.count(" ")
  for last in extra_words..brief.sentences[sentence].words.size {
    span = Span { sentence, first: last - extra_words, last }
    if brief.phrase(span) == phrase { return span }
  }

  none
}
