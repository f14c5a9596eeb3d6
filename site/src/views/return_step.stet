import browser
import icons { Icon }
import ../count
import ../spreadsheet { return_as_csv }
import ../steps
import ./return_sheet { ReturnSheet }

pub view ReturnStep() {
  flocks = count.suggestions.size

  <div class="page">
    <header class="step-heading screen-only">
      <div class="row">
        if flocks > 0 {
          <button class="link" on.click={steps.go_to(:flocks)}>
            "Settle {flocks.with_noun("flock", "flocks")}"
          </button>
        }
        if count.unconfirmed > 0 {
          <button class="link" on.click={steps.go_to(:evidence)}>
            "Describe {count.unconfirmed.with_noun("sighting", "sightings")}"
          </button>
        }
      </div>
      <div class="row">
        <button on.click={download()}><Icon name={icons.download}/>"Download CSV"</button>
        <button class="primary" on.click={Window.print()}>
          <Icon name={icons.printer}/>"Print"
        </button>
      </div>
    </header>
    <ReturnSheet/>
  </div>
}

fn download() {
  Files.download(File([return_as_csv(count.book)], "bird-count-{count.book.date}.csv"))
}
