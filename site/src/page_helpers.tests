import json
import test_tabs { BrowserTab, css, open_blank_tab, open_tab, role }
import ./rules/brief { Brief }
import ./rules/sql_reader { Column, Database }

// Two of the worked example's questions.
pub const teachers = "How many teachers can one class be taught by?"
pub const attending = "Can the same pupil attend the same class more than once?"

pub fn open_with(brief: Brief) -> BrowserTab {
  tab = open_blank_tab()
  tab.store(:local, "briefs", "\{\"briefs\":[{json.encode(brief)}],\"open\":0}")
  tab.visit("/")
  tab
}

// An unmarked word or a marked phrase, in the sentence that has this number.
pub fn word(sentence: Int, text: Str) -> Text { css("#sentence-{sentence - 1} .word", text: text) }

pub fn marked_phrase(sentence: Int, text: Str) -> Text {
  css("#sentence-{sentence - 1} mark", text: text)
}

pub fn marks(tab: BrowserTab, sentence: Int) -> List<Text> {
  tab.texts(css("#sentence-{sentence - 1} mark"))
}

pub fn select(tab: BrowserTab, sentence: Int, first: Str, last: Str) {
  tab.hover(word(sentence, first))
  tab.pointer_down()
  tab.hover(word(sentence, last))
  tab.pointer_up()
}

// Marks a word with what the form suggests.
pub fn mark_word(tab: BrowserTab, sentence: Int, text: Str) {
  tab.click(word(sentence, text))
  tab.click("Mark it")
}

// Does the same for the words from one position to another, since some words come twice.
pub fn accept(tab: BrowserTab, sentence: Int, first: Int, last: Int) {
  tab.click(css("#word-{sentence - 1}-{first}"))
  for _ in first..last { tab.click("Add the word after") }
  tab.click("Mark it")
}

pub fn unmark(tab: BrowserTab, sentence: Int, phrase: Str) {
  tab.click(marked_phrase(sentence, phrase))
  tab.click("Remove mark")
}

// Merges two things or two relationships, by the Glossary's menu.
pub fn merge(tab: BrowserTab, merged: Str, kept: Str) {
  tab.click(role(:tab, "Glossary"))
  tab.click("Merge {merged} into")
  tab.click(role(:menuitem, kept))
}

pub fn asked(tab: BrowserTab) -> List<Text> { tab.texts(css(".question h3")) }

pub fn answers(tab: BrowserTab) -> List<Text> { tab.texts(css(".slip li span")) }

pub fn table_names(tab: BrowserTab) -> List<Text> { tab.texts(css(".table-card .heading text")) }

pub fn columns(tab: BrowserTab, table: Str) -> List<Text> {
  tab.texts(css("[data-table={table}] .name"))
}

// A column's name in the diagram, to click on.
pub fn drawn_column(table: Str, name: Str) -> Text { css("[data-table={table}] .name", text: name) }

// The counts at the start and the end of a line, such as "class to teacher".
pub fn ends(tab: BrowserTab, line: Str) -> List<Text> {
  tab.texts(css("[data-line='{line}'] .end text"))
}

pub fn paste_letter(tab: BrowserTab, letter: Str) {
  tab.click("New brief")
  tab.paste("The client's letter", letter)
  tab.click("Start marking")
}

// Marks each phrase as the form suggests.
pub fn open_marked(letter: Str, phrases: [(Int, Str)]) -> BrowserTab {
  tab = open_tab("/")
  paste_letter(tab, letter)
  for (sentence, phrase) in phrases {
    words = phrase.words().list()
    select(tab, sentence, words[0], words[words.size - 1])
    tab.click("Mark it")
  }

  tab
}

// The letter's first sentence has members borrow books, and gives that pair a due date.
pub fn open_loans(letter: Str) -> BrowserTab {
  tab = open_marked(letter, [(1, "Members"), (1, "books"), (1, "borrow")])
  select(tab, 1, "due", "date")
  tab.type("Belongs to", "members borrow books")
  tab.click("Mark it")
  tab
}

pub fn open_file(tab: BrowserTab, bytes: [u8]) {
  tab.add_file("from-mentor.json", "application/json", bytes)
  tab.click("New brief")
  tab.type(css("input[type=file]"), "from-mentor.json")
}

// Picks an item from the menu of briefs.
pub fn choose(tab: BrowserTab, item: Str) {
  tab.click(css("#brief-menu"))
  tab.click(css("[role^=menuitem]", text: item))
}

// The SQL tab's script, as a database would read it.
pub fn database(tab: BrowserTab) -> Database {
  tab.click(role(:tab, "SQL"))
  tab.click("Download")
  tab.click(css("[role=tab]", showing: "Questions"))
  sql_reader.read(tab.downloads().last()?.text() else panic("the script was downloaded"))
}

pub fn sql_column(script: Database, table: Str, name: Str) -> Column {
  script.tables.first_where(it => it.name == table)?.columns.first_where(it => it.name == name)
    else panic("there's no {table}.{name}")
}
