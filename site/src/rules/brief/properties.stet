// What belongs to a property and not to any one of its marks: its type and its tick.
part of brief

pub fn Brief.type_of(self, property: Property) -> ValueType {
  for mark in @marks {
    if mark.meaning is :property(marked, value_type) and marked == property { return value_type }
  }

  panic("only a marked property has a column")
}

// An answer or a quantity can outlast its property's marks, and the type goes with those.
pub fn Brief.is_yes_or_no(self, property: Property) -> Bool {
  not @marks_of(:property(property)).is_empty() and @type_of(property) == :flag
}

// A column has one type, so all of a property's marks are given the latest choice.
pub fn Brief.set_type(edit self, property: Property, value_type: ValueType) {
  claim @marks.size == old @marks.size
  claim every i, mark in old @marks {
    if mark.meaning.concept() == :property(property) {
      @marks[i] == Mark { span: mark.span, meaning: :property(property, value_type) }
    } else {
      @marks[i] == mark
    }
  }

  @marks = @marks.map(mark => {
    is_chosen = mark.meaning is :property(marked, _) and marked == property
    Mark { ..mark, meaning: if is_chosen { :property(property, value_type) } else { mark.meaning } }
  })
}

// A merge can list a property twice, and unticking clears both.
pub fn Brief.set_tick(edit self, property: Property, is_ticked: Bool) {
  require is_named(@marks, property)

  claim identical(self, Brief { ..old self, ticked: @ticked })
  claim every it: Property {
    @ticked.has(it) == if it == property { is_ticked } else { (old @ticked).has(it) }
  }

  if is_ticked { @ticked.push_unique(property) } else { @ticked.retain(it => it != property) }
}
