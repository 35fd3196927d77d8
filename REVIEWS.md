# Reviews

## 2027-01-09, at 485cb1a

I read the rules, the state and the views, and drove the page in the simulated browser and in Chromium. I tried disputes with three sides, answers that replace answers, merges followed by unmarking, ticks, assumptions, Undo, huge numbers, odd text and printing. I opened a file twice, cut short and with overlapping marks, and tried full and damaged storage, and two tabs. A brief with 964 marks and 285 tables opens in about 2 s, and a change to it takes about 1 s.

I also ran the page's SQL on PostgreSQL 15: two large random designs, and designs with every keyword as a table and as a column. It failed on bug 2, and on a thing named "pg class", which no client would have.

### Bugs, worst first

**1. An answer about the fewest silently settles a dispute about the most.**

- Input: paste "Each member has exactly one phone. Members give us several phones. A member may have a phone." Mark member, and each "phone" as the member's. Mark "exactly one" and "several", and answer the dispute with **exactly one**. Now mark "may". The new dispute is between "exactly one" and "may", so answer it with **possibly none**.
- Right answer: a member has none or one phone, or else the client is asked again whether there can be several. Their last word on the most was "one", and the second answer gives no most. SPEC.md: "Missing or conflicting quantities become questions and are never silently filled in."
- What it did: it dropped the first answer and brought back "several", which the client had turned down. The column member.phone became a table, member_phone, and the page said "Every quantity in what you've marked is settled."
- It doesn't need an earlier answer. With all three quantities marked first, the offered "possibly none" gives the same design. And in the Music school example, answer the first question with **Other…**, Fewest "Can be none" and Most "Not said". The dispute between "exactly one" and "several" teachers goes, nothing is asked about it, and class_teacher appears.

**2. A tick can give SQL that PostgreSQL refuses.**

- Input: paste "Each guest has exactly one room, which is how we tell them apart, and several room keys." Mark guest, "room" and "room keys" as the guest's properties, and both quantities. Tick the room, download the SQL and run it.
- Right answer: a script that makes both tables, as it does without the tick. README.md offers it as PostgreSQL, and says that a name is numbered if it's taken.
- What it did: the script stops at `CREATE TABLE guest_room_key` with `ERROR: relation "guest_room_key" already exists`. The page gives no warning.

**3. Unmarking a phrase changes the type of a merged column.**

- Input: paste "Teachers have a staff number. Tutors have a staff number." Mark both things, kept apart, and each one's staff number. Make the teacher's a whole number, and leave the tutor's as text. Merge tutor into teacher in the Glossary. The column is INTEGER, and sentence 2's form shows "whole number" too. Now remove the mark on sentence 1's "staff number".
- Right answer: it stays INTEGER. README.md: "A column keeps its type until another is picked in the form."
- What it did: it became `staff_number TEXT`, without a word.

**4. Two different questions can read the same.**

- Input: paste "Books have authors. Each book shows its author." Mark book, author and "have", and sentence 2's "author" as the book's property.
- Right answer: questions that the client can tell apart. README.md says that no two read alike.
- What it did: questions 1 and 3 are both "How many authors can one book have? Can it be none?" The harm is small, since the mentor does query that property.

### For the owner to decide

README.md gives the first three as deliberate. I saw each of them.

- **"Only one" at an end beats the client's "again", and nobody is asked.** Take "Members borrow books, each with a due date. A member often borrows the same book again. A member borrows at most one book." With all of it marked, member_book.member_id is UNIQUE, so a member can have just one loan on record. The word "again" gets a wavy line and a remark from the mentor, but the SQL and the questions don't mention it. Should that be a dispute?
- **A ticked column can be left empty.** It's UNIQUE without NOT NULL until "at least one" is said or assumed, though the ticket asked for both. The form says so. Should a tick count as "at least one"?
- **A ticked yes-or-no is `BOOLEAN UNIQUE`,** so only two rows can have a value, and nothing warns of that.
- **Storage that can't be read costs every brief.** The page says so and shows the example. The next change saves over it, and the old text is kept under "briefs.unread", which the page has no way to open.
- **A tab that misses another's save can overwrite a brief.** In the simulated browser, I added a brief to storage without the tab hearing of it, and then marked a word in that tab. The added brief was gone. I couldn't make Chromium miss a save, by freezing the tab or by leaving and going back, so I don't count it as a bug.
