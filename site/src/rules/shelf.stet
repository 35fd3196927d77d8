// All the briefs that this browser keeps. One of them is always open.
import json { Json }
import ./brief { Brief }
import ./samples

pub type Shelf { pub readonly briefs: List<Brief>, pub readonly open: Size }
  where open < briefs.size

pub Shelf is Json

pub fn Shelf.new() -> Shelf { Shelf { briefs: [samples.worked_example()], open: 0 } }

pub fn Shelf.replace_open(edit self, take brief: Brief) { @briefs[@open] = brief }
