# From Brief to Data Model

Mark the things, properties, relationships and quantities in a client's letter, and watch a table design form with every part traced to a sentence. It's for a developer who'd otherwise start building before they've understood the letter. The result is a diagram, and the questions to ask the client.

It's a web page with no server, written in Stet. Stet's pages are experimental, and this one has only been tried in Chromium.

    stet run --watch    # serves it at http://127.0.0.1:8080
    stet test
    stet prove

## Using it

The page opens on a half-done example. **New brief** takes a letter of your own, or one to practice on.

1. **Mark.** Click a word or drag across a phrase, and say what it is. With the keyboard, use the arrows, Shift and Enter. The form suggests a meaning, which you accept or change.
2. **Merge.** Phrases with the same name are one thing. Plurals and common synonyms are matched as you mark them, and the **Glossary** merges or renames the rest.
3. **Trace.** Click any part of the diagram to see its sentences and the design rule that made it.
4. **Review.** A built-in **Mentor** points out likely mistakes. A person can comment on any mark too: save the brief as a file from the menu under its title, and have them open it in **New brief**.
5. **Ask.** **Result** has the diagram and the questions, to print or to copy as an email. Record each answer under **Questions**, and the design follows. The **SQL** tab has it as PostgreSQL.

Briefs are saved in the browser.

## The rules that it keeps

These are proved for every brief, in site/src/rules. What has been "said" is every marked quantity that no answer has overruled, and the client's answers.

- **Every table and column traces to a marked phrase.** Each one stands for a thing, a property or a relationship that has a mark, and every mark is on words that are in the letter. Each column also names one of the six design rules that the Trace tab lists, though that it names the right one is only tested.
- **A many-to-many relationship always gets a linking table,** with a key to each of its things. It's many-to-many when each end is said to have several, and neither is said to have only one. Every marked thing gets a table too.
- **Missing or conflicting quantities become questions.** Both ends of each relationship, and each property, are asked about exactly when the fewest or the most hasn't been given, or two statements disagree. Two statements disagree at least when no count fits both, when they give different limits, when one says one and the other several, and when one says optional and the other required.
- **They're never silently filled in.** A relationship becomes a plain foreign key only where "one" has been said and "several" hasn't. Such a key, or a property's column, is required or optional only as was said, and a key is unique only as was said. A marked quantity is set aside only by an answer, and recording an answer sets aside only marks that disagree with it.

The rest is only tested: splitting a letter, reading "at most one", what merging does to each mark, the suggestions, the mentor, that every property and decided relationship gets its column, the SQL, the email, the layout, and all that the page draws and saves. The SQL hasn't been run on a real database.

## What was decided where the brief is silent

- "At most one" doesn't say whether there can be none, and "a" says neither bound, so those are asked about.
- A relationship is a dashed line with no column until one end is known to be single or both are known to have several. One that has properties of its own always gets a linking table to hold them.
- A property whose count is open is drawn as one column, flagged, under a stated design rule. It gets a table once it's said to have several values.
- An answer overrules only the marks that it was chosen over, which are then struck out. Withdrawing it brings them back.
- Unmarking a thing leaves what hung from it marked but out of the design, with a wavy line, until it's pointed at something else.
- Sentences are only compared through their marks, though the mentor points out quantities that aren't marked. It knows only English, by rules of thumb.
- A letter can't be edited once it's pasted, so that no mark loses its words. Later messages can be added to its end.
- Tabs of one browser share the open brief. Undo starts afresh when another tab changes it.

## The code

site/src/rules has the rules, and site/src/drawing lays out the diagram. Neither knows about the page. site/src/state has what's saved and selected, and site/src/views draws it.

The page uses Stet's look, panes, zoomable, data_table, code_view, undo, dialogs, menus, tabs, toasts, tooltips, shortcuts, floating panels, avatars, icons and file button. It leaves out the combobox, since its lists are short enough for a select. The glossary and the questions aren't data tables, since they're short lists of controls with nothing to sort.
