import icons { Icon }
import ../count
import ../steps
import ./return_sheet { ReturnSheet }

pub view ReturnStep() {
  flocks = count.suggestions.size

  <div class="page">
    <header class="step-heading screen-only">
      <div class="row">
        if flocks > 0 {
          <button class="link" on.click={steps.go_to(:flocks)}>
            "Settle {flocks.with_noun("flock", "flocks")}"
          </button>
        }
        if count.unconfirmed > 0 {
          <button class="link" on.click={steps.go_to(:evidence)}>
            "Describe {count.unconfirmed.with_noun("sighting", "sightings")}"
          </button>
        }
      </div>
      <div class="row">
        <button class="primary" on.click={Window.print()}>
          <Icon name={icons.printer}/>"Print"
        </button>
      </div>
    </header>
    <ReturnSheet/>
  </div>
}
