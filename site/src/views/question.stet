// Something that only the leader knows, with a tick for her answer.
pub view Question(tick: Str, is_ticked: Bool, on.answer: Bool, children: view()) {
  <div class="stack question">
    <p role="status">children()</p>
    <label>
      <input type="checkbox" checked={is_ticked} on.change={on.answer(checked)}/>
      {tick}
    </label>
  </div>
}
