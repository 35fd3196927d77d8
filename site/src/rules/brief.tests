import ./helpers { borrowing, library, phone }
import ./quantity_words { describe }

fn said(brief: Brief, topic: Topic) -> List<Text> { brief.said(topic).map(describe) }

test "a file can say only once or more than once of a pair, and nothing else" (said: Quantity) {
  var answered = library([])
  answered.answer(:forward(borrowing), said)
  brief = each(answered, library([:quantity(:forward(borrowing), said)]))
  file = json.encode(brief).replace(`"forward"`, `"recurrence"`)
  expect json.try_decode<Brief>(file)?.said(:recurrence(borrowing))
    == if said == quantity.only_once or said == quantity.more_than_once {
      [said].list()
    } else {
      none
    }
}

test "a file carries its assumptions, and one from before there were any still opens" {
  var brief = library([])
  older = json.encode(brief).replace(`"assumptions":[],`, "")
  expect not older.contains("assumptions") and json.try_decode<Brief>(older) == brief

  brief.put_assumption(helpers.assumption(:forward(borrowing), "one"))
  expect json.try_decode<Brief>(json.encode(brief)) == brief
  expect json.try_decode<Brief>(json.encode(brief).replace(`"forward"`, `"recurrence"`)) is none
}

test "a file carries its ticks, an older one has none, and one on nothing marked is refused" {
  var brief = library([:property(phone, :text)])
  older = json.encode(brief).replace(`"ticked":[],`, "")
  expect not older.contains("ticked") and json.try_decode<Brief>(older) == brief

  brief.set_tick(phone, true)
  file = json.encode(brief)
  expect json.try_decode<Brief>(file)?.ticked == [phone].list()
  expect json.try_decode<Brief>(file.replace(`"phone"}],"comments"`, `"fax"}],"comments"`)) is none
}
