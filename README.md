# From Brief to Data Model

Mark the things, properties, relationships and quantities in a client's letter, and watch a table design form with every part traced to a sentence. It's for a developer who'd otherwise start building before they've understood the letter. The result is a diagram, and the questions to ask the client.

It's a web page with no server, written in Stet. Stet's pages are experimental, and this one has only been tried in Chromium.

    stet run --watch    # serves it at http://127.0.0.1:8080
    stet test
    stet prove

## Using it

The page opens on a half-done example. **New brief** takes a letter of your own, or one to practice on.

1. **Mark.** Click a word or drag across a phrase, and say what it is. With the keyboard, use the arrows, Shift and Enter. The form suggests a meaning, which you accept or change. If a property is how the client knows one from another, tick **Tells them apart**.
2. **Merge.** Phrases with the same name are one thing. Plurals and common synonyms are matched as you mark them, and the **Glossary** merges or renames the rest. If merging two things would make two relationships one, the page asks first.
3. **Trace.** Click any part of the diagram to see its sentences and the design rule that made it. With the keyboard, use the **Trace** tab.
4. **Review.** A built-in **Mentor** points out likely mistakes. A person can comment on any mark too: save the brief as a file from the menu under its title, and have them open it in **New brief**.
5. **Ask.** **Result** has the diagram and the questions, to print or to copy as an email. Record each answer under **Questions**, and the design follows. The **SQL** tab has it as PostgreSQL.
6. **Assume.** A question that isn't worth sending can be given an assumption instead, and one button assumes "exactly one" for the properties. The email states them for the client to correct. They're listed under the questions, to confirm, answer otherwise or drop.

Briefs are saved in the browser.

## The rules that it keeps

What has been "said" is each bound of the client's answers and of the marked quantities that no answer has overruled. A mark counts while all that it hangs from is marked too. This must always hold:

- An answer overrules no bound that it doesn't disagree with. So "possibly none" leaves "at most one" of "exactly one", and "several" of "at least four". What's left is cited, can be disputed, and is what a dispute offers as an answer.

An assumption is the developer's, and is never "said". It's **in force** while its count is in the design and undisputed, it gives a bound that nothing said gives, and it disagrees with nothing said and with no other assumption on that count. "Only one" at an end also disagrees with that pair's "more than once". Otherwise it's kept, does nothing, and is shown as set aside, with the reason. These must always hold:

- An assumption never overrules or hides anything that the client said, and never settles or makes a dispute, even in someone else's file.
- Every missing quantity reaches the client, as a question or as a stated assumption. Whatever rests on an assumption is labelled so.
- Confirming changes no table, column or constraint. With no assumption in force, the design and the questions follow from what's said alone.

A **tick** says that a property tells things apart, and asks for its column to be NOT NULL and UNIQUE. It belongs to the property, so all of its marks show it, it goes with the last of them, and a merge is ticked if either side was. It starts off and is never suggested. These must always hold:

- A property's column is UNIQUE only if that property is ticked, and the diagram and the SQL agree on which columns are unique.
- With nothing ticked, the design and the questions follow from the marks, the answers and the assumptions alone.
- A tick is no quantity, and is never "said". Quantities are never silently filled in, so **a ticked property's one column is NOT NULL only once "at least one" is said or assumed.** While its fewest is unsaid, disputed or none, it's just UNIQUE, any question stays, and its form and its trace say why.

A **pair's property** is counted for each time that the pair comes. Unless the pair is held to one row, its count says "each time" wherever it's put in words. What a column keeps isn't listed for the application. This must always hold:

- The application is never told to check something that forbids a pair's recurring, where the client allowed it.

A **merge of things** can be asked for in the Glossary, by the mentor's button, or in the form of a thing's only mark. If it would make two relationships one, the page names both and asks first, and if they run opposite ways between the merged things, it refuses. This must always hold:

- Merging things never joins two relationships unless that's agreed, and never moves a count to the other end.

### Proved of merges, for every brief

- A merge of things is refused exactly when it would join two relationships that run opposite ways, or would join any two and that isn't agreed. A refusal changes nothing. No code on the page passes a merge as agreed without a yes in a dialog.
- No merge makes "employees for each manager" and "managers for each employee" the same count, and a count follows what it counts.
- A merge keeps every mark, answer, comment and quantity. That two merged relationships join the same things is checked on every merge.

Only tested: that the dialog names the relationships, that its yes is for this merge of this brief, that other merges ask nothing, and Cancel and Undo.

### Proved of ticks, for every brief

- A property's column is unique exactly when the property is ticked. The diagram's data and the SQL mark the same columns as unique.
- Ticked or not, a property that has one column is required exactly when "at least one" is said or assumed, and nothing says that there can be none.
- Only a marked property has a tick, and unmarking clears it just when that takes the last mark. Ticking or unticking changes nothing else in the brief.
- After a merge, a property is ticked exactly when one of those that became it was. Saving the form, though, always gives its property the tick that the box has.
- There's a reason to show exactly when a ticked property is out of the design or isn't required, and that reason is true.

Only tested: that a tick changes no question and nothing else in the SQL; which tick the box opens with, and where it goes when a mark is changed; the trace, Undo and files; the reasons' words; and all that the page shows of ticks.

### Proved of assumptions, for every brief

- An assumption is in force exactly as defined above, except that one about a pair's recurring is also set aside while either end is assumed to be "only one".
- A new one is refused exactly when its count is out of the design or disputed, it disagrees with what's said, or it gives no missing bound. A refusal changes nothing. One that's accepted replaces just those on its count that are the same or disagree.
- What the client said is required, optional, single or several stays so, and a pair that's said to recur isn't held to one row by an assumption. A count is disputed with the assumptions exactly when it is without them, and is then asked about as a dispute.
- A count that the client left open has a question, or an assumption that the email states. Assuming "only one" at an end also covers whether that pair can recur. The email states just the assumptions in force, numbered on from the questions.
- A column that rests on an assumption says ASSUMED in the SQL. A row, a line's end or a pair is marked as assumed in the diagram's data exactly when it rests on one.
- The button for properties picks just those that have no assumption and wouldn't be refused. A merge keeps every assumption, and moves it as it does an answer.

Only tested: that confirming changes no table, column or constraint; the statements' words and order; which reason is given; the SQL's list of assumptions, and its labels on a pair's UNIQUE, a ring and the application's list; the citations; and all that the page shows of them.

### Proved of the design, for every brief

In this section and the next, the design and the questions treat an assumption in force as if it were said. A count's two bounds are its fewest and its most.

- **Every table and column traces to a marked phrase.** Each one stands for a thing, a property or a relationship that has a mark, and every mark is on words that are in the letter.
- **Each keeps the design rule that it cites,** of those that the Trace tab lists. So "Linking table" and "Several values" are keyed by their two columns, and "Details of a pair" by an id. The rules' English text is matched to these claims by hand, in site/src/rules/design_spec.stet.
- **A many-to-many relationship always gets a linking table,** with a required key that points at each of its things. It's many-to-many when each end is said to have several, and neither is said to have only one.
- **Nothing is left out.** Every thing gets one table, every property a column, and every decided relationship its keys. A relationship that has no key has a question. Every key points at a table that's there and has an id.
- **Missing or conflicting quantities become questions.** Both ends of each relationship, and each property, are asked about exactly when nobody has given the fewest, or nobody has said whether there can be more than one, or two statements disagree. Whether a pair can recur is asked exactly when its relationship has a property, neither end is known to be single, and it's unsaid or disputed. No count is asked about twice.
- **Two statements disagree in just these ways:** no number fits both; they give a different fewest or a different most; or one says "one" and the other "several". "No limit" gives a most, and "several" doesn't.
- **Quantities are never silently filled in.** A relationship becomes a plain foreign key only where "one" has been said and "several" hasn't. Such a key, or a property's one column, is required or optional only as was said, and a key is unique only as was said. A constraint that's left open has a question. The form leaves "Not said" unsaid.
- **A pair with properties is held to one row just when what was said requires it:** "only once", or "only one" at either end, with nothing said against it on that same count. Any other such pair has been said to come more than once, or has a question. An end and a pair's recurring are different counts, so the client's "only one" wins over their "more than once", and nobody is asked about that.
- **An answer wins over the bounds that disagree with it, and over no others.** Once it's recorded, it's there just once, and nothing that disagrees with it is still said. Every other bound of a mark or of an earlier answer is still said, and "several" is only lost to an answer of "one". A mark's bound is set aside only by an answer on the same count that disagrees with that bound, even in a file from someone else, and only until that answer is withdrawn or overruled in its turn.
- **Editing loses nothing by the way.** Adding a mark keeps the others, unmarking takes just that mark and perhaps its tick, and a later message changes no earlier sentence. Column types aren't covered: marking a property sets the type of all its marks, and unmarking after a merge can change it (see Known limits).
- **Saving, adding or deleting a brief leaves the others as they were,** and Delete runs only once it's confirmed. That the page does so to the brief that you're looking at is only tested.

### What's taken away

| | Proved, for every brief | Only tested, on generated briefs and examples |
|-|-|-|
| The diagram | It has a card for each table, with a row for each column, its PK and FK, and whether it's unique. It has a line from each key to its table, a dashed one for each undecided relationship, and no other kind. Each end has the bounds that were said for that end, with "*" for several and "?" for what wasn't said, or else "!" for a dispute. An end or a property is flagged exactly when it has a question, and a table exactly when it's asked whether its pair can recur. A card has a UNIQUE over a pair exactly when its table does. | A row's type and "optional", and the keys that a UNIQUE names. The layout, and the SVG that's drawn from all this. That its names and keys are the SQL's. |
| The email | It has every question that it's given, and a reason with each dispute. Each bound that's missing gets the words that ask for it. | That those words are the right English, that they ask for a fewest that's disputed, which properties are counted in values, that no two questions read alike (but see Known limits), and which sentences the reason quotes. |
| The SQL | A column's line has the design's NOT NULL and UNIQUE and no others, and says OPEN if it has a question, unless it's an id. A foreign key's statement names the table that the design points at. It's DEFERRABLE INITIALLY DEFERRED, and cites "Ring of keys", exactly when the key is required and required keys lead back from there to its own table. No two tables share a name, nor do two columns of a table, and each name fits PostgreSQL's 63 bytes. A comment stays on its line. | Putting those lines together, the primary keys, the UNIQUE over a pair, the types, the citations, quoting, and the list of questions. That each undisputed count is either kept by a constraint or listed for the application, that a pair's property says "each time" there and in the email just when the pair can come twice, and that every table can take a first row. |

It isn't proved or tested that PostgreSQL accepts the script, since the tests read it back with a strict reader of their own. Some scripts were run on PostgreSQL 15 by hand, and Known limits has the names that it refused. A ring of two keys and a pair's UNIQUE were tried once by hand on SQLite, with the keys moved into the tables. That the page shows, copies and downloads these for the open brief is tested on generated briefs too.

The rest is only tested: that no column comes twice, splitting a letter, reading "at most one", numbers and denials, which merges are offered and which marks they rename, saving a changed mark, that a column keeps its type, that a verb is saved as shown, that a half-typed comment waits, the statements listed under a question, the answers that are offered, how what's left of a mark is shown and cited, that a double-click acts once, the suggestions, the mentor, the Trace tab, and all else that the page draws and saves.

The proofs are about calls that return. That deriving the diagram and the SQL never panics is only tested. A brief that's read from a file or from storage is checked as it's read, and is refused if a mark is outside its letter or overlaps another, if it ticks a property that has no mark, or if it says anything of a pair's recurring but "only once" or "more than once".

## What was decided where the brief is silent

- "At most one" doesn't say whether there can be none, and "a" says neither bound, so those are asked about.
- A relationship is a dashed line with no column until one end is known to be single or both are known to have several. One that has properties of its own always gets a linking table to hold them. That table has an id, and cites "Details of a pair" even if it's many-to-many, since the same pair may recur with other details.
- Whether such a pair can recur is a count of its own, while neither end is known to be single. It's "only once" or "more than once", and has no fewest. While it's unsaid or disputed, it's asked about and the table is flagged. With "only once" said and undisputed, the table keeps its id and gains a UNIQUE over its two keys. A linking table with no properties has each pair once, unasked.
- If a relationship's last property goes, or an end becomes single, what was said about recurring is kept, and shown as out of the design until it applies again.
- "Must" and "at least four" give a different fewest, and so are a dispute, as "up to three" and "up to five" are. Both can be true, but taking either would be choosing for the client.
- "Several" isn't followed by a question about a limit. No table depends on one, and the diagram shows "*" either way.
- A name is cut to the 63 bytes that PostgreSQL keeps, and is numbered if it's taken or is one of PostgreSQL's own columns, such as xmin.
- A property whose count is open is drawn as one column, flagged, under a stated design rule. It gets a table once it's said to have several values.
- A property is counted in "values of “…”" if it's yes-or-no, or if its name has one of the words for, in, on, at, to, by, per, from or with. Any other name gets a plural by rule of thumb, so "date paid" and "notes about diet" still read badly, and so does a thing with such a name. A type goes with its property's last mark, so an answer that outlasts the mark is worded by the name alone.
- A column keeps its type until another is picked in the form. If a merge in the Glossary or by the mentor brings two properties together, the one that's marked first in the letter gives the type.
- A ticked property that has several values keeps its table of values, where the value is UNIQUE, so no two owners share one. A pair's ticked property doesn't say whether the pair can recur.
- The box shows the tick of the property that the form names, until it's clicked, and is saved as shown. A property's only mark takes the tick along to a new name or owner. One of several marks leaves it behind. A tick that's out of the design is kept, and can still be cleared.
- An answer overrules only the marks that it was chosen over, and withdrawing it brings their bounds back. A mark that's partly overruled has what's left written after it, and it's struck out once nothing is. An earlier answer that's partly overruled is cut down to what's left, and only Undo brings the rest back.
- A new assumption has to give a bound that the client would be asked for: the fewest, or whether there can be more than one. So a limit alone can't be assumed once "several" is said. But "several" gives no limit, so "from one to five" stays in force if the client later says "one or more".
- An end that's assumed to be single ends the question of whether its pair can recur, as that answer would, and sets aside any assumption about that. What the client says of recurring can still be marked, and is still cited. Their "more than once" counts against "only one" even while it's out of the design.
- Two assumptions that a merge makes the same are listed, counted, confirmed and dropped as one.
- The diagram puts "A" on a count if either of its bounds is assumed. The email states just the assumed part, and the application's list names that part. A key that's deferred only because of an assumption says so, even if its own count was said.
- A required key to its own table is a ring too, and is deferred. It's the same ring if an assumption only turns the key round. A key that's optional, or whose count is open, is on no ring.
- Unmarking a thing leaves what hung from it marked but out of the design, with a wavy line, until it's pointed at something else.
- A relationship that's out of the design still counts in a merge of things while a mark, an answer or an assumption tells of it, since those would come along. The page says so when it names one.
- Two verbs from a thing to itself may run opposite ways, as "manages" and "reports to" do. So no merge is offered, and retyping such a verb leaves its quantities and properties loose, to be pointed at the right end.
- A verb that's accepted as the form shows it is saved as shown. One that's typed is guessed at, and a first word that ends in "ed" and has more after it is taken for a participle. So typing "embed in" gives "be embed in", where "embeds in" gives "embed in".
- Sentences are only compared through their marks, though the mentor points out quantities that aren't marked, apart from words such as "once" and "again". It knows only English, by rules of thumb.
- A number is read if it's a word from zero to twelve, or digits, with or without commas between its thousands. Others, such as "two hundred", "1 000" and "1,5", get no suggestion, and the mentor points at no part of them. A letter keeps the words that it was saved with, so an older one may have "1,000" as two, which are still read together.
- "More than one" (or "1") and "more than once" get no suggested bounds, and no reading from the mentor, if an earlier word of their sentence is no, not, never, cannot, nobody or none, or ends in "n't". The mentor still points out an unmarked "more than one".
- A letter can't be edited once it's pasted, so that no mark loses its words. Later messages can be added to its end.
- A comment that's typed and not saved waits in its phrase's form, until the page is reloaded or the brief is renamed.
- A double-click on a list's button acts once, and so do two taps within half a second.
- Tabs of one browser share the open brief. Undo starts afresh when another tab changes it.

## Known limits

In the design and the SQL:

- **"Only one" at an end beats "again".** If a member borrows at most one book, member_id is UNIQUE, so there's room for one loan on record, even if the client also says that loans recur. Only the wavy line and the mentor mention it, and the pair's properties aren't counted "each time".
- **Several values all have to differ.** Three scores of 7, 7 and 8 don't fit a table of values, and nobody is asked whether one can repeat.
- **A tick alone leaves its column free to be empty,** since it's no quantity. And a ticked yes-or-no has room for just two rows with a value, which nothing warns of.
- **PostgreSQL can refuse a name.** It calls a UNIQUE on guest.room "guest_room_key", which clashes with the table for a guest's several room keys. A thing named after one of its own tables, such as "pg class", fails too. Rename the property or the thing.
- **A merged column can change its type.** It has the type of its first mark, so unmarking that one can bring back another's. Pick the type again in the form.
- **Two questions can read alike,** as when a book has both a property "author" and a relationship "have" to authors. The mentor queries that property.

In working on a brief:

- **Only Undo takes a merge back,** and a reload ends Undo. "Keep it apart" makes a new thing of one phrase, and leaves the properties and relationships with the merged one.
- **The rule for denials is simple.** It doesn't ask what's denied, so "Members who aren't children have more than one locker" gets no suggestion either. It misses other words, such as "forbidden" and "no-one", and other phrases, so "can't have several" still suggests several.
- **Other rules of thumb can mislead.** "Lens" and "lenses" become two things, len and lense, with no remark. Of three verbs between the same things, the mentor compares the later two only with the first.
- **Storage that can't be read costs every brief.** The page says so and shows the example. The next change saves over it, and the old text stays in the browser under "briefs.unread", which the page can't open.
- **A tab that misses another's save can overwrite it.** That has only been seen in the simulated browser.

## The code

site/src/rules has the rules, and site/src/drawing lays out the diagram. Neither knows about the page. The design and the diagram are proved against design_spec.stet and picture_spec.stet, rings.stet finds the keys to defer, ticks.stet says why a tick falls short, and harms.stet has what must never happen under any design rule. site/src/state has what's saved and selected, and site/src/views draws it.

The page uses Stet's look, panes, zoomable, data_table, code_view, undo, dialogs, menus, tabs, toasts, tooltips, shortcuts, floating panels, avatars, icons and file button. It leaves out the combobox, since its lists are short enough for a select. The glossary, the questions and the assumptions aren't data tables, since they're short lists of controls with nothing to sort.
