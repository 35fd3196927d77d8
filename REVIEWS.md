# Reviews

## 2027-01-09, at 485cb1a

I read the rules, the state and the views, and drove the page in the simulated browser and in Chromium. I tried disputes with three sides, answers that replace answers, merges followed by unmarking, ticks, assumptions, Undo, huge numbers, odd text and printing. I opened a file twice, cut short and with overlapping marks, and tried full and damaged storage, and two tabs. A brief with 964 marks and 285 tables opens in about 2 s, and a change to it takes about 1 s.

I also ran the page's SQL on PostgreSQL 15: two large random designs, and designs with every keyword as a table and as a column. It failed on bug 2, and on a thing named "pg class", which no client would have.

### Bugs, worst first

**1. An answer about the fewest silently settles a dispute about the most.**

- Input: paste "Each member has exactly one phone. Members give us several phones. A member may have a phone." Mark member, and each "phone" as the member's. Mark "exactly one" and "several", and answer the dispute with **exactly one**. Now mark "may". The new dispute is between "exactly one" and "may", so answer it with **possibly none**.
- Right answer: a member has none or one phone, or else the client is asked again whether there can be several. Their last word on the most was "one", and the second answer gives no most. SPEC.md: "Missing or conflicting quantities become questions and are never silently filled in."
- What it did: it dropped the first answer and brought back "several", which the client had turned down. The column member.phone became a table, member_phone, and the page said "Every quantity in what you've marked is settled."
- It doesn't need an earlier answer. With all three quantities marked first, the offered "possibly none" gives the same design. And in the Music school example, answer the first question with **Other…**, Fewest "Can be none" and Most "Not said". The dispute between "exactly one" and "several" teachers goes, nothing is asked about it, and class_teacher appears.

**2. A tick can give SQL that PostgreSQL refuses.**

- Input: paste "Each guest has exactly one room, which is how we tell them apart, and several room keys." Mark guest, "room" and "room keys" as the guest's properties, and both quantities. Tick the room, download the SQL and run it.
- Right answer: a script that makes both tables, as it does without the tick. README.md offers it as PostgreSQL, and says that a name is numbered if it's taken.
- What it did: the script stops at `CREATE TABLE guest_room_key` with `ERROR: relation "guest_room_key" already exists`. The page gives no warning.

**3. Unmarking a phrase changes the type of a merged column.**

- Input: paste "Teachers have a staff number. Tutors have a staff number." Mark both things, kept apart, and each one's staff number. Make the teacher's a whole number, and leave the tutor's as text. Merge tutor into teacher in the Glossary. The column is INTEGER, and sentence 2's form shows "whole number" too. Now remove the mark on sentence 1's "staff number".
- Right answer: it stays INTEGER. README.md: "A column keeps its type until another is picked in the form."
- What it did: it became `staff_number TEXT`, without a word.

**4. Two different questions can read the same.**

- Input: paste "Books have authors. Each book shows its author." Mark book, author and "have", and sentence 2's "author" as the book's property.
- Right answer: questions that the client can tell apart. README.md says that no two read alike.
- What it did: questions 1 and 3 are both "How many authors can one book have? Can it be none?" The harm is small, since the mentor does query that property.

### For the owner to decide

README.md gives the first three as deliberate. I saw each of them.

- **"Only one" at an end beats the client's "again", and nobody is asked.** Take "Members borrow books, each with a due date. A member often borrows the same book again. A member borrows at most one book." With all of it marked, member_book.member_id is UNIQUE, so a member can have just one loan on record. The word "again" gets a wavy line and a remark from the mentor, but the SQL and the questions don't mention it. Should that be a dispute?
- **A ticked column can be left empty.** It's UNIQUE without NOT NULL until "at least one" is said or assumed, though the ticket asked for both. The form says so. Should a tick count as "at least one"?
- **A ticked yes-or-no is `BOOLEAN UNIQUE`,** so only two rows can have a value, and nothing warns of that.
- **Storage that can't be read costs every brief.** The page says so and shows the example. The next change saves over it, and the old text is kept under "briefs.unread", which the page has no way to open.
- **A tab that misses another's save can overwrite a brief.** In the simulated browser, I added a brief to storage without the tab hearing of it, and then marked a word in that tab. The added brief was gone. I couldn't make Chromium miss a save, by freezing the tab or by leaving and going back, so I don't count it as a bug.

## 2027-01-09, a second review, at 0f1019b

I read the code and drove the built page in Chromium, looking where the first review didn't. I tried merges of things that are related to each other or to the same thing, taking a merge back, double-clicks on the lists' buttons, following the mentor's advice, numbers with separators, wrapped and quoted mail, the keyboard alone, Ctrl+Z in a field, a phone held both ways, and a stored brief with no assumptions or ticks in its JSON. Result prints to its 60th question, on three pages. In a letter of 20,000 words, a click or a change takes under half a second. I didn't run any SQL.

The bugs are numbered on from the first review's.

### Bugs, worst first

**5. Merging two things can join relationships that run opposite ways, and fill in a quantity that nobody gave.**

- Input: paste "Each manager has at least one employee. Each employee has at most one manager. Managers are employees too." Mark manager, employee, each "has" and both quantities, all as suggested. So far employee.manager_id can be empty, and the client is asked "Must every employee have at least one manager?" Now merge manager into employee in the Glossary.
- Right answer: employees for each manager and managers for each employee stay different counts, so the key isn't required and that question stays. SPEC.md: missing quantities "are never silently filled in". README.md: "A count follows what it counts", and two verbs from a thing to itself aren't merged, since they may run opposite ways.
- What it did: with no warning, it added "at least one" employee and "at most one" manager up to exactly one. The table has `have_employee_id INTEGER NOT NULL`, deferred as a ring, and the question is gone.
- With "several employees" in sentence 1, it makes up a dispute instead. Result tells the client "We may have misunderstood", and quotes two sentences that agree.
- If the two relationships are merged before the things are, the counts come out right.

**6. A double-click on Withdraw or Resolve deletes the next entry too.**

- Input: paste "Each tool has a code, a name and a price." Mark tool and its three properties, and answer "exactly one" for each. Double-click the first answer's **Withdraw**. My clicks were 120 ms apart.
- Right answer: only the code's answer goes. A double-click on an answer's button or on **Confirm** acts just once.
- What it did: the client's answer about the name went as well. One Undo brings back only one of them.
- Comments go the same way. In the Music school example, comment on "name" in sentence 3, and double-click **Resolve** on Priya's comment. Both are deleted, and after a reload there's no Undo to bring them back.

**7. The mentor reads "up to 1,000" as "up to 1".**

- Input: paste "Each event has up to 1,000 guests." Mark event, guest and "has". Under Mentor, click the quantity that it found, and then **Mark it**.
- Right answer: it points at "up to 1,000", or at nothing. The form's own number field reads "1,000" as a thousand.
- What it did: it pointed at "up to 1", and suggested at most one. The event got a single guest_id, and no question asks whether there can be more. The harm is small, since the form shows the cut phrase before it's accepted.

### For the owner to decide

I saw each of these.

- **A merge can turn two roles into one column.** Take "Each parcel has exactly one sender. Each parcel has exactly one recipient. Both are customers." Merge sender and recipient into customer, and sender_id and recipient_id become one customer_id, with no warning or question. Should the page ask before a merge of things joins two relationships?
- **A pair that recurs gets a check that forbids it.** In the ticket's case 4, answer "more than once". Each booking needs a reference of its own, but the SQL tells the application to check "How many references can one guest–room pair have, where guests book rooms? Exactly one." A second booking can't keep both rules. Is a pair's property counted for each pair, or for each time?
- **Several values have to differ, and nobody is asked.** "Each dive has exactly three scores" gives `PRIMARY KEY (dive_id, score)`, which has no room for 7, 7 and 8. The rule "Several values" does say so, and the page calls everything settled.
- **Only Undo takes a merge back.** In the example, merge tutor into teacher, reload, and choose **Keep it apart** on "tutors". The tutor's table comes back, but its email_address stays with the teacher.
- **The rules of thumb can lead a junior wrong.** In "A member can't have more than one locker", the mentor points at "more than one", and the form suggests several. "Lenses" and "lens" become two tables, lense and len, with no remark. With borrow, reserve and hold between the same things, the mentor compares the last two only with "borrow", and never with each other.
