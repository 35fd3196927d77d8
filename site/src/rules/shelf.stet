// All the briefs that this browser keeps. One of them is always open.
import json { Json }
import ./brief { Brief }
import ./samples

pub type Shelf { pub readonly briefs: List<Brief>, pub readonly open: Size }
  where open < briefs.size

pub Shelf is Json

pub fn Shelf.new() -> Shelf { Shelf { briefs: [samples.worked_example()], open: 0 } }

pub fn Shelf.replace_open(edit self, take brief: Brief) {
  claim @open == old @open and @briefs.size == old @briefs.size and @briefs[@open] == old brief
  claim every i, other in old @briefs { i == @open or @briefs[i] == other }

  @briefs[@open] = brief
}

// A title that's in use is numbered, since a mentor's copy comes back with the same one.
pub fn Shelf.add(edit self, take brief: Brief) {
  claim @briefs.size == old @briefs.size + 1 and @open == old @briefs.size
  claim every i, other in old @briefs { @briefs[i] == other }

  var title = copy brief.title, number = 1
  while @briefs.any(other => other.title == title) {
    number += 1
    title = "{brief.title} {number}"
  }

  brief.title = title
  @briefs.push(brief)
  @open = @briefs.size - 1
}

pub fn Shelf.turn_to(edit self, index: Size) {
  claim @briefs == old @briefs

  if index < @briefs.size { @open = index }
}

// The worked example comes back in place of the last brief.
pub fn Shelf.remove_open(edit self) {
  claim @briefs.size == max(old @briefs.size - 1, 1)
  claim every i, other in old @briefs {
    i == old @open or @briefs[if i < old @open { i } else { i - 1 }] == other
  }

  if @briefs.size == 1 { return @replace_open(samples.worked_example()) }
  removed = @open
  @open = max(removed - 1, 0)
  @briefs.remove(removed)
}
