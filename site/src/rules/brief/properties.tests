import ../helpers { at, library, marked, phone }

test "all of a property's marks share a type" {
  var brief = marked([:property(phone, :text), :property(phone, :date)])
  brief.set_type(phone, :number)
  expect brief.marks.all(mark => mark.meaning == :property(phone, :number))
}

test "a tick stays while its property has a mark, and goes with the last however that goes" {
  var brief = library([:property(phone, :text), :property(phone, :text)])
  brief.set_tick(phone, true)
  brief.remove_mark(at(0))
  brief.remove_mark(at(3))
  expect brief.ticked == [phone]

  if each(true, false) { brief.remove_mark(at(4)) } else { brief.change_mark(at(4), :thing("x")) }
  brief.put_mark(at(4), :property(phone, :text))
  expect brief.ticked.is_empty()
}
