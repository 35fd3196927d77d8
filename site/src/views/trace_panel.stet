// Where every table and column came from, or the whole story of one of them.
import fields
import icons { Icon }
import extra/data_table
import /site/src/rules/assumptions
import /site/src/rules/english
import /site/src/rules/meaning { Concept }
import /site/src/rules/pieces
import /site/src/rules/questions
import /site/src/rules/schema { Rule }
import /site/src/rules/ticks
import /site/src/rules/trace
import /site/src/rules/wording
import /site/src/state/spotlight
import /site/src/state/work
import ./answer_list { AnswerText }
import ./assumption_list { WhySetAside }
import ./remnant { Remnant }

data Entry { part: Text, phrases: Text, rule: Text }
Entry is fields.Fields

pub view TracePanel() {
  if spotlight.traced is some(concept) {
    <Story concept={concept}/>
  } else {
    <Origins/>
    <Undecided/>
    <h3>"The design rules"</h3>
    <Rules rules={Rule.all}/>
  }
}

view Origins() {
  live entries = work.origins.map(origin => Entry {
    part: origin.part,
    phrases: origin.phrases(work.brief),
    rule: origin.rule?.title else "",
  })

  live columns = [
    data_table.column("part", "Table or column"),
    data_table.column("phrases", "Marked phrases (sentence)", sortable: false),
    data_table.column("rule", "Design rule"),
  ]

  live table = data_table.table(@entries, entry => entry.part, @columns)

  fn follow(part: Str) {
    origin = work.origins.first_where(origin => origin.part == part) else return
    spotlight.follow(origin.concept)
  }

  <data_table.Table
    table={@table}
    label="Origins"
    empty="Mark a thing, and its table is traced here."
  >
    view cell(entry, field) {
      match field {
        "part" => <button class="link part" on.click={follow(entry.part)}>{entry.part}</button>
        else => "{@table.cell_text(entry, field)}"
      }
    }
  </data_table.Table>
  <data_table.Footer table={@table}/>
}

// The diagram's dashed lines, which have no table or column to be listed under.
view Undecided() {
  live concepts = work.diagram.lines.filter(it => it.0.is_undecided).map(it => it.0.concept)

  if @concepts.is_empty() { return }
  <h3>"No column yet"</h3>
  <ul>
    for concept in @concepts key concept {
      <li>
        <button class="link" on.click={spotlight.follow(concept)}>
          {wording.concept(concept)}
        </button>
      </li>
    }
  </ul>
}

view Rules(rules: [Rule]) {
  <dl class="rules">
    for rule in rules {
      <dt>{rule.title}</dt>
      <dd>{rule.text}</dd>
    }
  </dl>
}

view Story(concept: Concept) {
  live origins = work.origins.filter(origin => origin.concept == concept)
  live sentences = Set.of(trace.marks_about(work.brief, concept).map(mark => mark.span.sentence))

  <header>
    <h3>{english.capitalized(wording.concept(concept))}</h3>
    <button class="small ghost" on.click={spotlight.stop_following()}>
      <Icon name={icons.list}/>"Trace everything"
    </button>
  </header>
  <div class="story">
    <section>
      <h4>"The client said"</h4>
      for sentence in @sentences { <Quote index={sentence} concept={concept}/> }
      for index, answer in work.brief.answers key index {
        if answer.topic.concept() != concept { continue }
        <blockquote>
          <small>"Answer"</small><AnswerText answer={answer}/>
        </blockquote>
      }
      <Assumed concept={concept}/>
    </section>
    <section>
      <h4>"So the design has"</h4>
      <p class="parts">
        for origin in @origins { <code>{origin.part}</code>" " }
        if @origins.is_empty() { "No column yet. That waits for the client's answer." }
      </p>
      if concept is :property(property) and ticks.shortfall(work.brief, property) is some(reason) {
        <p class="shortfall">{reason.text}</p>
      }
      <Rules rules={Rule.all.filter(rule => @origins.any(origin => origin.rule == rule))}/>
    </section>
  </div>
}

view Assumed(concept: Concept) {
  live listed =
    assumptions.once_each(work.brief.assumptions.filter(it => it.topic.concept() == concept))

  if @listed.is_empty() { return }
  <h4>"You assumed"</h4>
  for assumed in @listed key assumed {
    <div class="assumption">
      <p>{wording.assumption(work.brief, assumed)}</p>
      <WhySetAside assumed={assumed}/>
    </div>
  }
}

// A sentence that has only this concept's marks.
view Quote(index: Size, concept: Concept) {
  sentence = work.brief.sentences.get(index) else return

  <blockquote>
    <small>{index + 1}</small>
    for piece in pieces.of_sentence(work.brief, index) key piece.span.first {
      {sentence.words[piece.span.first].before}
      if piece.mark is some(mark) and mark.meaning.subject() == concept {
        <mark class="ink-{mark.meaning.kind().name} {questions.standing(work.brief, mark).name}">
          {work.brief.phrase(piece.span)}
        </mark>
        <Remnant mark={mark}/>
      } else {
        {work.brief.phrase(piece.span)}
      }
    }
    {sentence.ending}
  </blockquote>
}
