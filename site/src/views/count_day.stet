import ../count

// The date decides which season's expectations apply.
pub view CountDay() {
  <div class="row">
    <label>
      "Area leader"
      <input
        autocomplete="name"
        value={count.book.leader}
        on.input={count.change(it => it.leader = copy value, field: "leader")}
      />
    </label>
    <label>
      <span>"Date" <span class="muted season">" · {count.season.name} count"</span></span>
      <input
        type="date"
        aria-label="Date"
        value={count.book.date}
        on.change={count.change(it => it.date = value, field: "date")}
      />
    </label>
  </div>
}
