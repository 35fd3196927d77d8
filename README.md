# From Brief to Data Model

This page turns a client's letter into a table design. You mark the things, properties, relationships and quantities in the letter, and the tables form as you go, with every part traced to a sentence. What the letter leaves out or contradicts becomes a question for the client. It's for a developer who'd otherwise start building before they've understood the letter.

## Getting started

The page is written in Stet, and has no server. Stet's pages are experimental, and this one has only been tried in Chromium.

    stet run --watch    # serves it at http://127.0.0.1:8080

It opens on a half-done example. To start afresh, click **New brief**, paste this letter, and click **Start marking**.

> Members borrow up to five books. A book goes to many members. Each member has exactly one phone. Some members give us several phones.

Now click each word below, or drag across each phrase, in this order. A form suggests what it means, and here you can accept that each time with **Mark it**.

1. In sentence 1, mark "Members" and "books", which are things. Then mark "borrow", which is a relationship, and "up to five", which is a quantity.
2. In sentence 2, mark "many".
3. In sentence 3, mark "phone", which is a property, and then "exactly one".
4. In sentence 4, mark "phones", and then "several".

The diagram has three tables. The last one links the other two, since each side can have several.

    member (id, phone)
    book (id)
    member_book (member_id, book_id)

There are three questions. The first is asked because sentences 3 and 4 disagree, and the others because the letter doesn't say.

    How many phones can one member have?
    Must every member borrow at least one book?
    For every book, must at least one member borrow that book?

**Result** has the diagram and the questions, to print or to copy as an email. When the client replies, record each answer under **Questions**, and the design follows. Answer "possibly several" to the first, and the phone moves to a table of its own, member_phone.

The page can do more than that:

- **Glossary** renames and merges synonyms. Plurals and common synonyms are matched as you mark them.
- **Trace** shows the sentences and the design rule behind each part. Clicking the diagram does too.
- **Mentor** points out likely mistakes. A person can comment on marks as well, if you save the brief as a file from the menu under its title and they open it in **New brief**.
- **Questions** lets you assume an answer that isn't worth asking for, and one button assumes "exactly one" for the properties. The email states your assumptions, and you can confirm them, answer otherwise or drop them.
- **SQL** has the design as PostgreSQL, and lists the limits that your application has to check itself.

To mark with the keyboard, use the arrows, Shift and Enter. Briefs are saved in the browser.

## Terms

- A **brief** is a letter with all the work on it. A **mark** says what one phrase means, and is **in the design** while all that it hangs from is marked too.
- A relationship has two **ends**, such as the books for each member and the members for each book. A **pair** is one member with one book. It can have properties, such as a due date, and it **recurs** if the same two come together again.
- A **count** is something to ask "how many?" about: an end, a property, or a pair's recurring. Its two **bounds** are its fewest and its most. A quantity gives one bound or both.
- What's **said** is each bound of the client's answers and of the marked quantities that no answer has **overruled**. A count is **disputed** if two things that are said of it disagree.
- An **assumption** is the developer's, and is never said. It's either **in force** or **set aside**. What's **given** is what's said, with the assumptions in force.
- A **tick** on "Tells them apart" says that a property is how the client knows one from another.
- A **ring** is a chain of required keys that leads from a table back to itself. Its keys are deferred, so that a first row can go in.
- A **merge** gives two things, properties or relationships the same name, which makes them one.

## Rules that must always hold

The first three are those of SPEC.md.

1. Every table and column traces to a marked phrase or a stated design rule.
2. A many-to-many relationship always gets a linking table.
3. Missing or conflicting quantities become questions, and are never silently filled in. A missing one may reach the client as a stated assumption instead, and whatever rests on that is labelled so.
4. An answer overrules no bound that it doesn't disagree with. So "possibly none" leaves "at most one" of "exactly one", and "several" of "at least four".
5. An assumption never overrules or hides anything that the client said, and never settles or makes a dispute, even in someone else's file. One that's set aside does nothing, and confirming one changes no table, column or constraint.
6. A property's column is UNIQUE only if it's ticked, and the diagram and the SQL agree on which columns are unique. A tick changes nothing else in the design or the questions. It's no quantity, so a ticked property's one column is NOT NULL only once "at least one" is given.
7. The application is never told to check something that forbids a pair's recurring, where the client allowed it.
8. Merging things never joins two relationships unless that's agreed, and never moves a count to the other end.

## What's proved and what's only tested

What's proved holds for every brief, in any call that returns. The tests use examples and generated briefs. `stet prove` and `stet test` check them. All that the page draws, copies, downloads and stores is only tested, and so is the fact that deriving the diagram and the SQL never panics.

### Tables

These are proved:

- Every table and column stands for a thing, a property or a relationship that has a mark, and every mark is on words in the letter.
- Each keeps the design rule that it cites. The rules' English text is matched to these claims by hand, in design_spec.stet.
- A relationship gets a linking table, with a required key to each thing, whenever "several" is given at both ends and "one" at neither.
- Every thing gets one table, every property a column, and every decided relationship its keys. One that has no key has a question. Every key points at a table that has an id.
- A relationship is a plain foreign key only where "one" is given and "several" isn't. Such a key, or a property's one column, is required or optional exactly as given, and a key is unique exactly as given. A constraint that's left open has a question.
- A pair with properties is held to one row exactly when "only once", or "only one" at either end, is given with nothing against it on that same count. Otherwise "more than once" is given, or there's a question.

It's only tested that no column comes twice, and that a column keeps its type.

### Questions and answers

These are proved:

- An end or a property is asked about exactly when its fewest isn't given, it isn't given whether there can be several, or it's disputed. No count is asked about twice.
- A pair's recurring is asked about exactly when its relationship has a property, neither end is given as single, and it's disputed or not given.
- Two quantities disagree exactly when no number fits both, they give a different fewest or a different most, or one says "one" and the other "several". "No limit" gives a most, and "several" doesn't.
- A recorded answer is there just once, and nothing that disagrees with it is still said. Every other bound of a mark or an earlier answer is, and "several" is only lost to an answer of "one".
- A mark's bound is overruled only while an answer on the same count disagrees with it, even in someone else's file.

It's only tested which answers are offered, which statements a question lists, and how what's left of a mark is shown and cited.

### Assumptions

These are proved:

- An assumption is in force exactly when the first two rules under "Making assumptions" say so.
- A new one is refused exactly when its count is out of the design or disputed, it disagrees with what's said, or it gives no missing bound. A refusal changes nothing. One that's accepted replaces just those on its count that are the same or disagree.
- What the client said is required, optional, single or several stays so, and no assumption holds a pair to one row once it's said to recur. A count is disputed with the assumptions exactly when it is without them, and is then asked about as a dispute.
- A count that the client left open has a question, or an assumption that the email states. Assuming "only one" at an end also covers whether its pair recurs.
- The button for properties picks just those that have no assumption and wouldn't be refused.

It's only tested that confirming changes no table, column or constraint, and which reason is shown for one that's refused or set aside.

### Ticks

These are proved:

- A property's column is unique exactly when the property is ticked.
- Only a marked property has a tick, and unmarking clears it just when that takes the last mark. Ticking or unticking changes nothing else in the brief.
- Saving the form gives its property the tick that the box has.
- There's a reason to show exactly when a ticked property is out of the design or isn't required, and that reason is true.

It's only tested that a tick changes no question and nothing else in the SQL. So are the tick that the box opens with, where a tick goes when its mark is changed, and the reasons' words.

### Merges

These are proved:

- A merge of things is refused exactly when it would join two relationships that run opposite ways, or would join any two and that isn't agreed. A refusal changes nothing. No code on the page passes a merge as agreed without a yes in a dialog.
- No merge makes "employees for each manager" and "managers for each employee" the same count, and a count follows what it counts.
- A merge keeps every mark, quantity, answer, assumption and comment, and moves an assumption as it does an answer. A property is then ticked exactly when one of those that became it was, unless the form saves its box over that.

That two merged relationships join the same things is checked on every merge. It's only tested which merges are offered or ask first, which marks they rename, and that a yes is for this merge of this brief.

### Marks and briefs

These are proved:

- Adding a mark keeps the others, and unmarking takes just that mark and perhaps its tick. This doesn't cover column types. A later message changes no earlier sentence.
- The form leaves a bound that's "Not said" unsaid.
- Saving, adding or deleting a brief leaves the others as they were, and Delete runs only once it's confirmed.

A brief from a file or from storage is checked as it's read. It's refused if a mark is outside its letter or overlaps another, if it ticks a property that has no mark, or if it says anything of a pair's recurring but "only once" or "more than once".

It's only tested how a letter is split, how quantities, numbers and denials are read, and how a changed mark or a verb is saved. So are the suggestions, the mentor, the trace, comments, double-clicks, Undo, and that a change goes to the brief that you're looking at.

### The diagram

These are proved of the data that it's drawn from:

- Each table has a card, which has a UNIQUE over a pair exactly when the table does. Each column has a row, which says whether it's a PK, an FK or unique.
- Each key has a line to its table, each undecided relationship has a dashed one, and there's no other kind.
- Each end shows the bounds that are given, with "*" for several and "?" for a missing one, or else "!" for a dispute.
- An end, a property or a pair is flagged exactly when it has a question. A row, an end or a pair is marked as assumed exactly when it rests on an assumption.

A row's type and "optional", the keys that a UNIQUE names, the layout and the SVG are only tested. So is that the diagram's names and keys are the SQL's.

### The email

These are proved:

- It has every question that it's handed, and a reason with each dispute. Each missing bound gets the words that ask for it.
- It states just the assumptions in force, numbered on from the questions.

It's only tested that the words are the right English, that they ask for a disputed fewest, and which sentences a reason quotes. So are the assumptions' order, which properties are counted in values, and that no two questions read alike, apart from the known limit below.

### The SQL

These are proved:

- A column's line has the design's NOT NULL and UNIQUE and no others. Unless it's an id, it says OPEN if it has a question, and ASSUMED if it rests on an assumption.
- A foreign key names the table that the design points at. It's deferred, and cites "Ring of keys", exactly when it's on a ring.
- No two tables share a name, nor do two columns of a table, and each name fits PostgreSQL's 63 bytes. A comment stays on its line.

Putting the lines together is only tested. So are the primary keys, a pair's UNIQUE, the types, the citations, quoting, the lists at the end, and every other label of an assumption. It's also only tested that each undisputed count is kept by a constraint or listed for the application, that a pair's property says "each time" there and in the email just when the pair can come twice, and that every table can take a first row.

It's neither proved nor tested that PostgreSQL accepts the script, since the tests read it with a strict reader of their own. Some scripts were run by hand on PostgreSQL 15, and a ring of two keys and a pair's UNIQUE on SQLite, with the keys moved into the tables.

## Other rules

### Reading the letter

- A letter can't be edited once it's pasted, so that no mark loses its words. Later messages can be added to its end.
- Sentences are only compared through their marks. The mentor points out unmarked quantities, apart from words such as "once" and "again". The page knows only English, by rules of thumb.
- A number is read if it's a word from zero to twelve, or digits, with or without commas between its thousands. Others, such as "two hundred", "1 000" and "1,5", get no suggestion, and the mentor points at no part of them. An older saved letter may have "1,000" as two words, which are still read together.
- "More than one" (or "1") and "more than once" get no suggested bounds, and no reading from the mentor, if an earlier word of their sentence is no, not, never, cannot, nobody or none, or ends in "n't". The mentor still points out an unmarked "more than one".
- A verb that's accepted as the form shows it is saved as shown. One that's typed is guessed at, and a first word that ends in "ed" and has more after it is taken for a participle. So typing "embed in" gives "be embed in", where "embeds in" gives "embed in".
- Unmarking a thing leaves what hung from it marked but out of the design, with a wavy line, until it's pointed at something else.

### Asking and answering

- "At most one" doesn't say whether there can be none, and "a" says neither bound, so those are asked about. "Several" gets no question about a limit, since no table depends on one, and the diagram shows "*" either way.
- "Must" and "at least four" are a dispute, as "up to three" and "up to five" are. Both can be true, but taking either would be choosing for the client.
- An answer overrules only the marks that it was chosen over, and withdrawing it brings their bounds back. An earlier answer that's partly overruled is cut down to what's left, and only Undo brings the rest back.
- A partly overruled mark has what's left written after it, and is struck out once nothing is. What's left is cited, can be disputed, and is what a dispute offers as an answer.
- A property is counted in "values of “…”" if it's yes-or-no, or if its name has one of the words for, in, on, at, to, by, per, from or with. Any other name gets a plural by rule of thumb. A type goes with its property's last mark, so an answer that outlasts the mark is worded by the name alone.

### Building tables

- A relationship is a dashed line with no column until one end is given as single or both as several. A linking table with no properties has each pair once, unasked.
- A property whose count is open is one flagged column. It gets a table of values once it's given as several.
- A column keeps its type until another is picked in the form, which sets it for all of the property's marks. If the Glossary or the mentor merges two properties, the one that's marked first in the letter gives the type.
- A name that's too long is cut. It's numbered if it's taken, or is one of PostgreSQL's own columns, such as xmin.
- A required key to its own table is a ring too. If an assumption only turns that key round, the ring doesn't rest on it. A key that's optional, or whose count is open, is on no ring.

### Pairs with properties

- A relationship that has properties always gets a linking table to hold them. That has an id, and cites "Details of a pair" even if it's many-to-many, since a pair may recur with other details.
- A pair's recurring is "only once" or "more than once", and has no fewest. If "only once" is given and undisputed, the table keeps its id and gains a UNIQUE over its two keys.
- If the last property goes or an end becomes single, what was said about recurring is kept, and is shown as out of the design until it applies again.
- A pair's property is counted for each time that the pair comes, so its count says "each time" unless the pair is held to one row. What a column keeps isn't listed for the application.

### Making assumptions

- An assumption is in force while its count is in the design and undisputed, it gives a bound that nothing said gives, and it disagrees with nothing said and with no other assumption on that count. Otherwise it's kept, and is shown as set aside, with the reason.
- "Only one" at an end disagrees with the client's "more than once" for that pair, even while that's out of the design. While it's assumed, it ends the question of whether the pair recurs, and sets aside any assumption about that. What the client says of recurring can still be marked, and is still cited.
- A new assumption has to give the fewest, or whether there can be more than one. So a limit alone can't be assumed once "several" is said. But "from one to five" stays in force if the client later says "one or more".
- The diagram puts "A" on a count if either bound is assumed. The email and the application's list name just the assumed part. A key that's deferred only because of an assumption says so, even if its own count was said.

### Ticking

- A tick starts off, is never suggested, and is never said. It belongs to the property, so all of its marks show it. One that's out of the design is kept, and can still be cleared.
- The box shows the tick of the property that the form names, until it's clicked. A property's only mark takes the tick along to a new name or owner, and one of several marks leaves it behind.
- While a ticked property's fewest is missing, disputed or none, its column is just UNIQUE, and its form and its trace say why.
- A ticked property with several values keeps its table of values, where the value is UNIQUE, so no two owners share one. A pair's ticked property doesn't say whether the pair can recur.

### Merging

- Things can be merged in the Glossary, by the mentor's button, or in the form of a thing's only mark. If that would make two relationships one, the page names both, and then asks, or refuses if they run opposite ways.
- A relationship that's out of the design still counts there while a mark, an answer or an assumption tells of it, since those would come along. The page says so when it names one.
- Two verbs from a thing to itself may run opposite ways, as "manages" and "reports to" do. So no merge is offered, and retyping such a verb leaves its quantities and properties out of the design, to be pointed at the right end.
- Two assumptions that a merge makes the same are listed, counted, confirmed and dropped as one.

### Using the page

- A comment that's typed and not saved waits in its phrase's form, until the page is reloaded or the brief is renamed.
- A double-click on a list's button acts once, and so do two taps within half a second.
- Tabs of one browser share the open brief. Undo starts afresh when another tab changes it.

## Known limits

The first three are open questions for the owner.

- **"Only one" at an end beats "again", and nobody is asked.** If a member borrows at most one book, member_id is UNIQUE, so there's room for one loan on record, even if the client also says that loans recur. Only the wavy line and the mentor mention it, and the pair's properties aren't counted "each time". Should that be a dispute?
- **A tick alone leaves its column free to be empty.** Should it count as "at least one"? A ticked yes-or-no also has room for just two rows with a value, which nothing warns of.
- **Several values all have to differ.** Three scores of 7, 7 and 8 don't fit a table of values. Should the client be asked whether one can repeat?
- **PostgreSQL can refuse a name.** It calls a UNIQUE on guest.room "guest_room_key", which clashes with the table for a guest's several room keys. A thing named after one of its own tables, such as "pg class", fails too. Rename the property or the thing.
- **A merged column can change its type.** It has the type of its first mark, so unmarking that one can bring back another's. Pick the type again in the form.
- **Two questions can read alike,** as when a book has both a property "author" and a relationship "have" to authors. The mentor queries that property.
- **Only Undo takes a merge back,** and a reload ends Undo. "Keep it apart" makes a new thing of one phrase, and leaves the properties and relationships with the merged one.
- **The rule for denials is simple.** "Members who aren't children have more than one locker" gets no suggestion either. It misses words such as "forbidden" and "no-one", and "can't have several" still suggests several.
- **Other rules of thumb can mislead.** "Lens" and "lenses" become two things, len and lense, with no remark. Names such as "date paid" and "notes about diet" read badly in the plural, and so does a thing with such a name. Of three verbs between the same things, the mentor compares the later two only with the first.
- **Storage that can't be read costs every brief.** The page says so and shows the example. The next change saves over it, and the old text stays in the browser under "briefs.unread", which the page can't open.
- **A tab that misses another's save can overwrite it.** That has only been seen in the simulated browser.
- **A very large brief is slow.** With about 1,000 marks and 300 tables, opening it or changing it takes a second or two.

## The code

It's all in site/src, and each test file is named for its module or its subject.

- **rules/** knows nothing of the page. brief.stet has what's saved, and its parts in brief/ change it. outline.stet and assumptions.stet work out what counts, and design.stet, questions.stet, trace.stet, email.stet and sql.stet derive the results. suggest.stet fills in the form's draft.stet, and saving.stet saves it.
- **drawing/** lays out the diagram, and knows nothing of the page either.
- **state/** has what's stored and selected, and **views/** draws it.

The files that end in _spec.stet say what the design, the assumptions and the diagram are proved against, and harms.stet has what must never happen under any design rule. Tests share rules/helpers.tests and page_helpers.tests. The code calls a count's fewest its `least`.

The page uses Stet's look, panes, zoomable, data_table, code_view, undo, dialogs, menus, tabs, toasts, tooltips, shortcuts, floating panels, avatars, icons and file button. It leaves out the combobox, since its lists are short enough for a select. The glossary, the questions and the assumptions aren't data tables, since they're short lists of controls with nothing to sort.
