// The panel in which the evidence list is checked and printed.
import icons { Icon }
import ../consent
import ../inquiry
import ../notebook
import ../rules/evidence { compile, homes_to_ask, household_letters }
import ../rules/layout { Part }
import ../sample/tower
import ./sheet { Handout, Sheet }

const few_homes = 10

live evidence =
  compile(inquiry.case.reports, inquiry.case.suspect, notebook.counted, consent.agreed, tower.homes)

live handout = Handout {
  title: inquiry.case.title(),
  finding: inquiry.case.finding(),
  search: inquiry.topic.search,
  evidence: @evidence,
  taken_off: inquiry.topic.taken_off.size,
  is_set_aside: inquiry.topic.is_set_aside,
}

pub view Printing() {
  <header class="row">
    <h2>"The list for the landlord"</h2>
    <button class="primary end" disabled={@evidence.entries.is_empty()} on.click={Window.print()}>
      <Icon name={icons.printer}/>"Print"
    </button>
  </header>
  <Agreements/>
  <GuessFromSuspectWarning/>
  <GuessFromCauseWarning/>
  <Printout/>
}

pub view Printout() { <Sheet handout={@handout}/> }

view Agreements() {
  <section class="consent">
    <h3>"Who has agreed to be named?"</h3>
    <p class="muted">
      "Tick a household only once it has said yes. The rest still count, and their dates, kinds of "
      "problem and any causes found are printed, but not their door numbers or descriptions."
    </p>
    if consent.is_in_doubt {
      <p class="alert warning">
        "This browser may have lost a withdrawal, so nobody is named until you tick them again."
      </p>
    } else if consent.is_unsaved {
      <p class="alert warning">"These ticks couldn't be saved, and will be lost with this tab."</p>
    }
    <div class="households">
      for at, id in homes_to_ask(inquiry.case.reports) key id {
        door = tower.home(id).door
        is_listed = at < @evidence.households
        <label class.floor-only={not is_listed}>
          <input
            type="checkbox"
            aria-label="Door {door} has agreed"
            checked={consent.agreed.has(id)}
            on.change={consent.record(id, checked)}
          />
          <strong>{door}</strong>
          <span class="letters">
            if is_listed { {household_letters(at)} } else { "floor only" }
          </span>
        </label>
      }
    </div>
  </section>
}

// The sheet names the suspected part, which narrows down who is on it.
view GuessFromSuspectWarning() {
  part = inquiry.case.suspect else return
  sharing = homes_sharing(part)

  if sharing <= few_homes and @evidence.entries.any(it => it.details is none) {
    <p class="alert warning">
      "Only {sharing} homes share this part of the building, so a reader might work out a withheld "
      "door. Ask those households before you hand the list over."
    </p>
  }
}

// A withheld entry's own cause narrows down who made it, where that isn't the suspected part.
view GuessFromCauseWarning() {
  is_telling = inquiry.case.reports.any(report => {
    report.cause is :part(part)
      and inquiry.case.suspect != part
      and not consent.agreed.has(report.home.id)
      and homes_sharing(part) <= few_homes
  })

  if is_telling {
    <p class="alert warning">
      "A withheld entry gives a cause that few homes share, so a reader might work out its door. Ask "
      "that household before you hand the list over."
    </p>
  }
}

fn homes_sharing(part: Part) -> Size { tower.homes.count(it => it.touches(part)) }
