import widgets/combobox { Combobox }
import ../count
import ../rules/birds { Bird }
import ../rules/naming { search }
import ../rules/note_draft { NoteDraft }
import ../rules/seasons { usual_most }
import ./question { Question }

type Choice = known(Bird) | write_in

pub view BirdField(id: HtmlName, edit draft: NoteDraft, known: [Bird], on.pick) {
  live is_new = @draft.can_write_in(known)
  live found = search(@draft.name, known)
  live matches = @found.map(bird => Choice.known(bird))

  // Enter picks the first choice, which mustn't take back a write-in's own name as she spelled it.
  live choices = if @draft.own_name() is :write_in(_) and @found.first()?.title() != @draft.name {
    [Choice.write_in] + @matches
  } else if @is_new {
    @matches + [Choice.write_in]
  } else {
    @matches
  }

  // Many names begin with a vague word, so the question waits while the list has birds to offer.
  live is_asking = (@matches.is_empty() or @draft.is_writing_in) and @draft.is_questioned(known)

  fn answer(is_full_name: Bool) {
    @draft.full_name = if is_full_name { @draft.name } else { none }
    @draft.is_writing_in = true
  }

  fn pick(choice: Choice) {
    match choice {
      :known(bird) => @draft.rename(bird.title())
      :write_in => @draft.is_writing_in = true
    }

    on.pick()
  }

  <div class="field">
    <label for={id}>"Bird"</label>
    <Combobox
      id={id}
      popup_class="birds"
      placeholder="Mallard, HERG, or just “gull”"
      text={@draft.name}
      options={@choices}
      mode={:auto_highlight}
      on.input={@draft.rename(value)}
      on.pick={pick(value)}
    >
      view row(choice) {
        if choice is :known(bird) {
          <Option bird={bird}/>
        } else {
          <em>"Write in “{@draft.name.trim()}”"</em>
        }
      }
    </Combobox>
  </div>
  if @is_asking {
    <Question
      tick="It's the bird's full name"
      is_ticked={@draft.has_leaders_word()}
      on.answer={answer(value)}
    >
      "“{@draft.name.trim()}” may not name one species. If it doesn't, pick it from the list, if only as a gull, a duck or a bird."
    </Question>
  }
  if @draft.offers_kinds(known) {
    <KindSelect
      parent={@draft.kind(known)}
      kinds={@draft.kinds(known)}
      on.change={@draft.kind_of = value}
    />
  }
}

view Option(bird: Bird) {
  <span class="option">
    {bird.title()}
    if usual_most(bird, count.season) == 0 { <span class="badge warning">"rare"</span> }
    if bird is :species(:listed(species)) { <small class="muted">{species.code}</small> }
  </span>
}

view KindSelect(parent: Bird?, kinds: [Bird], on.change: Bird?) {
  <label>
    "It isn't on the checklist. What is it?"
    <select
      value={parent?.title() else ""}
      on.change={on.change(kinds.first_where(bird => bird.title() == value))}
    >
      <option value="" disabled>"Choose…"</option>
      for bird in kinds key bird {
        if bird is :unidentified(group) {
          <option value={bird.title()}>"A species of {group.name}"</option>
        }
      }
      for bird in kinds key bird {
        if bird is :species(_) {
          <option value={bird.title()}>"A subspecies of {bird.title()}"</option>
        }
      }
    </select>
  </label>
}
