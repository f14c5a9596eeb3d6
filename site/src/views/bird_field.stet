import widgets/combobox { Combobox }
import ../count
import ../rules/birds { Bird }
import ../rules/naming { search }
import ../rules/note_draft { NoteDraft }
import ../rules/seasons { usual_most }

pub view BirdField(id: HtmlName, edit draft: NoteDraft, known: [Bird], on.pick) {
  live options = search(@draft.name, known)

  fn pick(bird: Bird) {
    @draft.name = bird.title()
    on.pick()
  }

  <div class="field">
    <label for={id}>"Bird"</label>
    <Combobox
      id={id}
      placeholder="Mallard, HERG, or just “gull”"
      text={@draft.name}
      options={@options}
      mode={:auto_highlight}
      on.input={@draft.name = value}
      on.pick={pick(value)}
    >
      view row(bird) { <Option bird={bird}/> }
    </Combobox>
  </div>
}

view Option(bird: Bird) {
  <span class="option">
    {bird.title()}
    if usual_most(bird, count.season) == 0 { <span class="badge warning">"rare"</span> }
    if bird is :species(:listed(species)) { <small class="muted">{species.code}</small> }
  </span>
}
