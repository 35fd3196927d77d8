// The briefs, which are saved in the browser, and all that's derived from the open one.
import storage
import /site/src/rules/shelf { Shelf }

live store = storage.slot("briefs", Shelf())

pub live shelf = @store.value
pub live brief = @shelf.briefs[@shelf.open]
