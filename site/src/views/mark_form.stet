// The form that floats beside a phrase, to mark it or to change its mark.
import icons { Icon }
import widgets/floating
import /site/src/rules/draft { Draft, TimesChoice }
import /site/src/rules/english
import /site/src/rules/letter { Span }
import /site/src/rules/meaning { Kind, Owner, ValueType }
import /site/src/rules/pieces
import /site/src/rules/saving
import /site/src/rules/suggest
import /site/src/rules/wording
import /site/src/state/merging
import /site/src/state/selection
import /site/src/state/work
import ./comments
import ./fields { BoundsFields, Choice }

pub view MarkPanel(span: Span) {
  var draft = suggest.draft(work.brief, span)

  if not span.fits(work.brief.sentences) { return }
  <floating.Panel
    id="mark-panel"
    popup_class="mark-panel"
    anchor={:element("#{selection.element_id(span)}")}
    placement={floating.Placement { align: :center, gap: 8, window_padding: 10 }}
    on.placed={Window.focus("kind-{@draft.kind.name}")}
  >
    <div
      role="dialog"
      aria-label="Mark a phrase"
      class="ink-{@draft.kind.name}"
      on.keydown.escape={close()}
    >
      <Heading span={span}/>
      <MarkForm span={span} draft={edit @draft}/>
    </div>
  </floating.Panel>
}

fn close() {
  selection.close_form()
  Window.focus("letter")
}

// A finger can't drag across words, since that scrolls. These buttons take the place of a drag.
view Heading(span: Span) {
  with_earlier = pieces.reach(work.brief, span, span.sentence, span.first - 1)
  with_later = pieces.reach(work.brief, span, span.sentence, span.last + 1)

  <header>
    <h2>"“{work.brief.phrase(span)}”"</h2>
    if work.brief.is_free(span) {
      <button
        class="ghost icon small"
        aria-label="Add the word before"
        data-tip="Add the word before"
        disabled={with_earlier == span}
        on.click={selection.open_form(with_earlier)}
      >
        <Icon name={icons.arrow_left_to_line}/>
      </button>
      <button
        class="ghost icon small"
        aria-label="Add the word after"
        data-tip="Add the word after"
        disabled={with_later == span}
        on.click={selection.open_form(with_later)}
      >
        <Icon name={icons.arrow_right_to_line}/>
      </button>
    }
    <button class="ghost icon small" aria-label="Close" on.click={close()}>
      <Icon name={icons.x}/>
    </button>
  </header>
}

// Saves the mark, or removes it if there's no draft, in one step with any comment.
fn finish(span: Span, draft: Draft?, is_agreed: Bool = false) {
  comment = comments.take_written(span)
  work.change(brief => {
    if draft is some(filled) {
      saving.save(edit brief, span, filled, is_agreed: is_agreed)
    } else {
      brief.remove_mark(span)
    }

    if comment is some(written) { brief.add_comment(written) }
  }) catch _ {
    panic("a selection is free words or a whole mark, and its draft has been accepted")
  }

  close()
}

view MarkForm(span: Span, edit draft: Draft) {
  // The problem is shown only for as long as the draft that had it is unchanged.
  var refused: (Draft, Text)? = none
  live is_new = work.brief.is_free(span)

  action save() {
    skip if running

    meant = saving.accepted(work.brief, span, @draft) catch problem {
      @refused = (@draft, problem.text)
      return
    }

    change = work.brief.renaming_by(span, meant)
    await merging.ask_first(change, is_agreed => finish(span, @draft, is_agreed: is_agreed))
  }

  <form on.submit={save()}>
    <div class="kinds" role="radiogroup" aria-label="Kind of mark">
      for kind in Kind.all {
        <label class="ink-{kind.name}">
          <input
            type="radio"
            name="kind"
            id="kind-{kind.name}"
            checked={@draft.kind == kind}
            on.change={@draft.kind = kind}
          />
          {kind.label}
        </label>
      }
    </div>
    match @draft.kind {
      :thing => <ThingFields span={span} draft={edit @draft}/>
      :property => <PropertyFields span={span} draft={edit @draft}/>
      :relationship => <RelationshipFields draft={edit @draft}/>
      :quantity => <QuantityFields draft={edit @draft}/>
    }
    if @refused is some((tried, problem)) and tried == @draft {
      <p class="danger" role="alert">{problem}</p>
    }
    <comments.Thread span={span}/>
    <footer>
      if not @is_new {
        <button type="button" class="ghost danger" on.click={finish(span, none)}>
          "Remove mark"
        </button>
      }
      <button class="primary">
        if @is_new { "Mark it" } else { "Save" }
      </button>
    </footer>
  </form>
}

view ThingFields(span: Span, edit draft: Draft) {
  (name, noun) = (english.tidy(@draft.name), english.noun(work.brief.phrase(span)))

  <p class="hint">"Something that the client keeps a list of. It becomes a table."</p>
  <label>"Name" <input autocomplete="off" value={edit @draft.name}/></label>
  if not work.things.is_empty() {
    <div class="same-as" role="group" aria-label="Same as">
      "Same as"
      for thing in work.things {
        <button
          type="button"
          class="plain"
          aria-pressed={name == thing}
          on.click={@draft.name = thing}
        >
          {thing}
        </button>
      }
    </div>
  }
  if name != noun and work.brief.marks_of(:thing(name)).any(mark => mark.span != span) {
    <p class="hint">
      <span>"This is merged with “{name}”."</span>" "
      <button type="button" class="link" on.click={@draft.name = noun}>"Keep it apart"</button>
    </p>
  }
}

view PropertyFields(span: Span, edit draft: Draft) {
  live owners = work.things.map(thing => Owner.thing(thing))
    + work.relationships.map(link => Owner.relationship(link))

  <p class="hint">
    if @owners.is_empty() {
      "First mark the thing that this belongs to."
    } else {
      "A detail about something. It becomes a column."
    }
  </p>
  <div class="field-pair">
    <label>"Name" <input autocomplete="off" value={edit @draft.name}/></label>
    <label>
      "Type"
      <select value={@draft.shown_type(work.brief)} on.change={@draft.value_type.changed = value}>
        for choice in ValueType.all {
          <option value={choice.name}>{choice.label}</option>
        }
      </select>
    </label>
  </div>
  <Choice
    label="Belongs to"
    items={@owners}
    describe={owner => wording.concept(owner.concept())}
    chosen={edit @draft.owner}
  />
  <label>
    <input
      type="checkbox"
      checked={@draft.shown_tick(work.brief)}
      on.change={@draft.tick.changed = checked}
    />
    "Tells them apart"
  </label>
  if saving.shortfall(work.brief, span, @draft) is some(reason) {
    <p class="shortfall" role="status">{reason.text}</p>
  }
}

view RelationshipFields(edit draft: Draft) {
  <p class="hint">"A link between two things. Mark both of them first."</p>
  <div class="field-trio">
    <Choice
      label="From"
      items={work.things}
      describe={thing => english.plural(thing)}
      chosen={edit @draft.from}
    />
    <label>
      "Verb"
      <input autocomplete="off" value={@draft.shown_verb()} on.input={@draft.type_verb(value)}/>
    </label>
    <Choice
      label="To"
      items={work.things}
      describe={thing => english.plural(thing)}
      chosen={edit @draft.to}
    />
  </div>
}

view QuantityFields(edit draft: Draft) {
  <p class="hint">
    if work.topics.is_empty() {
      "First mark the relationship or the property that this counts."
    } else {
      "Give only what the words say. The rest becomes a question."
    }
  </p>
  <Choice
    label="It answers"
    items={work.topics}
    describe={topic => wording.how_many(work.brief, topic)}
    chosen={edit @draft.topic}
  />
  if @draft.topic is some(:recurrence(_)) {
    <label>
      "How often"
      <select value={edit @draft.times}>
        for choice in TimesChoice.all {
          <option value={choice.name}>{choice.label}</option>
        }
      </select>
    </label>
  } else {
    <BoundsFields bounds={edit @draft.bounds}/>
  }
}
