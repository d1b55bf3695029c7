// The night scene, which lights whatever the open panel is about.
import extra/zoomable { Zoomable }
import widgets/tooltips
import ../drawing/building { Building, Legend }
import ../drawing/timeline { Timeline }
import ../inquiry
import ../notebook
import ../rules/cases { Case }
import ../rules/layout { HomeId }
import ../sample/tower
import ./browse

live lit = if inquiry.panel is :reports {
  Case { reports: browse.matching.sorted_by(it => it.day) }
} else {
  inquiry.case
}

live marked: HomeId? = match inquiry.panel {
  :reports => browse.home?.id
  :trace => inquiry.picked.home.id
  else => none
}

pub view Stage() {
  <section class="stage dark" aria-label="The building">
    <header>
      <h1>"Complaints Along the Same Pipe"</h1>
      <p>
        "The landlord of {tower.name} sees separate cases. Click a window, pick a report, and see what connects."
      </p>
    </header>
    <div class="picture">
      <Zoomable label="Drawing of the building" fills most={4.0}>
        <Building
          case={@lit}
          returned={notebook.returned}
          marked={@marked}
          on.choose={browse.open_home(value)}
        />
      </Zoomable>
    </div>
    <footer>
      <Legend/>
      <Timeline lit={@lit.reports} on.pick={inquiry.pick(value)}/>
      <tooltips.Tooltips/>
    </footer>
  </section>
}
