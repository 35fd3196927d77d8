// What the page hands over for a generated brief, read back and compared with the proved rules.
import test_tabs { BrowserTab, css, role }
import ./drawing/picture { End, Picture }
import ./page_helpers { asked, open_with }
import ./rules/brief { Brief }
import ./rules/design
import ./rules/email
import ./rules/helpers { Changes, Link, Picks }
import ./rules/questions
import ./rules/sql
import ./rules/wording

with test_tabs

fn expect_takeaways(brief: Brief) {
  (tables, unanswered) = (design.tables(brief), questions.questions(brief))
  tab = open_with(brief)
  expect asked(tab) == unanswered.map(it => wording.question(brief, it))
  expect tab.count(css(".question.disputed")) == unanswered.count(it => it.tally.is_disputed)
  if tables.is_empty() { return }

  tab.click(role(:tab, "SQL"))
  tab.click("Download")
  expect tab.downloads()[0].text() == sql.script(brief, tables)

  tab.click("Result")
  drawn = picture.draw(brief, tables)
  expect_cards(tab, drawn)
  expect_lines(tab, drawn)
  printed = tab.texts(css("dialog ol li"))
  expect printed[unanswered.size..] == email.notices(brief).map(it => it.text(brief))
  for index, question in unanswered {
    expect printed[index].starts_with(wording.question(brief, question))
    expect printed[index].ends_with(email.background(brief, question) else "?")
  }

  if printed.is_empty() { return }
  tab.click("Copy as an email")
  expect tab.copied() == email.text(brief, unanswered)
}

fn expect_cards(tab: BrowserTab, drawn: Picture) {
  expect tab.texts(css("dialog .heading text")) == drawn.cards.map(it => it.0.name)
  for (card, _) in drawn.cards {
    within = "dialog [data-table='{card.name}']"
    rows = card.drawn_rows()
    expect tab.texts(css("{within} .name")) == rows.map(row => row.name)
    expect written(tab, "{within} .keys") == rows.map(row => row.keys).filter(it => it != "")
    expect written(tab, "{within} .detail") == rows.map(row => row.detail).filter(it => it != "")
    expect tab.count(css("{within} .assumed"))
      == ([card.is_assumed] + rows.map(row => row.is_assumed)).count(it => it)
    expect tab.texts(css("{within} .flag")).join("")
      == ([card.status] + rows.map(row => row.status))
        .map(status => match status {
          :settled => ""
          :open => "?"
          :disputed => "!"
        })
        .join("")
  }
}

fn written(tab: BrowserTab, selector: Str) -> List<Text> {
  tab.texts(css(selector)).filter(it => it != "")
}

fn expect_lines(tab: BrowserTab, drawn: Picture) {
  expect tab.count(css("dialog .connector")) == drawn.lines.size
  for index, (line, route) in drawn.lines {
    connector = "dialog .connector:nth-of-type({index + 1})"
    expect tab.count(css("{connector}.undecided")) == if line.is_undecided { 1 } else { 0 }
    for (end, point) in [(line.start, route[0]), (line.end, route[route.size - 1])] {
      expect_end(tab, "{connector} .end[transform='translate({point.x} {point.y})']", end)
    }
  }
}

fn expect_end(tab: BrowserTab, selector: Str, end: End) {
  expect tab.texts(css("{selector}.{end.status.name} text"))
    == [if end.is_assumed { "{end.label} A" } else { end.label }]
  for (symbol, is_due) in [
    ("several", end.is_several == true),
    ("single", end.is_several == false),
    ("required", end.is_required == true and end.is_several is not none),
    ("optional", end.is_required == false),
  ] {
    expect (tab.count(css("{selector} .{symbol}")) == 1) == is_due
  }
}

test "the diagram, the sheet, the email and the SQL are those of the brief" (
  picks: Picks,
  changes: Changes,
) {
  set_time_limit(5m)
  expect_takeaways(helpers.worked_on(picks, changes))
}

// Few generated briefs are tried on a page, so this one has every kind of table, line and flag.
test "they are for a brief that has some of everything" {
  set_time_limit(2m)
  seeing = Link { from: :cat, is_liking: false, to: :dog }
  expect_takeaways(helpers.generated([
    :link(seeing, :at_least_two, :any_number),
    :link(Link { ..seeing, is_liking: true }, :one, :none_or_one),
    :link(Link { ..seeing, to: :vet }, :must, :at_most_one),
    :link(Link { ..seeing, to: :cat }, :one, :may),
    :count(Link { ..seeing, to: :cat }, :several),
    :pair_property(Link { ..seeing, from: :vet }, :pen, :up_to_two),
    :recurrence(Link { ..seeing, from: :vet, is_liking: true }, :pen, :one, none),
    :recurrence(Link { ..seeing, from: :vet, to: :vet }, :pen, :one, :several),
    :property(:dog, :pen, :may),
    :property(:vet, :pen, :one),
    :property(:vet, :pen, :several),
  ]))
}
