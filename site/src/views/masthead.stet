import ../count
import ../wording

pub view Masthead() {
  <header class="masthead screen-only">
    <hgroup>
      <p>"Tern Hollow area"</p>
      <h1>"Bird Count Field Return"</h1>
    </hgroup>
    <Totals/>
  </header>
}

pub view Totals() {
  <dl class="totals">
    <div><dt>"Species"</dt><dd>"{count.sheet.species.size}"</dd></div>
    <div><dt>"Birds"</dt><dd>{count.sheet.birds.with_commas()}</dd></div>
    <div><dt>"Effort"</dt><dd>{wording.hours(count.sheet.minutes)}</dd></div>
    <div><dt>"Birds per hour"</dt><dd>{wording.rate(count.sheet.birds_per_hour)}</dd></div>
  </dl>
}
