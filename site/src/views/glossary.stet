// The things and relationships with all the words that the client used for each, and ways to merge.
import icons { Icon }
import widgets/menus
import /site/src/rules/english
import /site/src/rules/meaning { Concept, Relationship }
import /site/src/rules/renaming
import /site/src/rules/trace
import /site/src/rules/wording
import /site/src/state/merging
import /site/src/state/work

pub view Glossary() {
  if work.things.is_empty() {
    <p class="nothing">"The things that you mark are listed here, with their synonyms."</p>
  }
  <ul class="notes-list glossary" tabindex="-1">
    for name in work.things { <ThingEntry name={name}/> }
    for link in work.relationships key link { <RelationshipEntry link={link}/> }
  </ul>
}

view ThingEntry(name: Str) {
  live others = work.things.filter(other => other != name)

  fn rename(typed: Str) {
    wanted = english.tidy(typed)
    if not wanted.is_empty() { merging.rename(:thing(name, wanted)) }
  }

  <li class="ink-thing">
    <input
      class="term"
      aria-label="Rename {name}"
      autocomplete="off"
      value={name}
      on.change={rename(value)}
    />
    <Phrases concept={:thing(name)}/>
    <MergeMenu name={name} others={@others} on.pick={rename(@others[value])}/>
  </li>
}

view RelationshipEntry(link: Relationship) {
  live others =
    work.relationships.filter(other => other != link and renaming.can_merge(link, other))

  <li class="ink-relationship">
    <span class="term">{wording.relationship(link)}</span>
    <Phrases concept={:relationship(link)}/>
    <MergeMenu
      name={wording.relationship(link)}
      others={@others.map(wording.relationship)}
      on.pick={merging.rename(:relationship(link, @others[value]))}
    />
  </li>
}

view Phrases(concept: Concept) {
  marks = work.brief.marks_of(concept)

  <div class="evidence">{marks.map(mark => trace.citation(work.brief, mark)).join(", ")}</div>
}

// `on.pick` gets a position in `others`.
view MergeMenu(name: Str, others: [Text], on.pick: Int) {
  if others.is_empty() { return }
  <menus.Menu class="small ghost" aria-label="Merge {name} into">
    view label() { <Icon name={icons.merge}/>"Merge into…" }
    for index, other in others key index {
      <menus.MenuItem on.click={on.pick(index)}>{other}</menus.MenuItem>
    }
  </menus.Menu>
}
