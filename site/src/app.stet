import extra/zoomable { Zoomable }
import ./drawing/building { Building, Legend }
import ./inquiry
import ./sample/tower
import ./views/trace { Trace }

view Page() {
  <div class="desk">
    <section class="stage dark" aria-label="The building">
      <header>
        <h1>"Complaints Along the Same Pipe"</h1>
        <p>"The landlord of {tower.name} sees separate cases. See which of them connect."</p>
      </header>
      <div class="picture">
        <Zoomable label="Drawing of the building" fills most={4.0}>
          <Building case={inquiry.case} marked={inquiry.picked.home.id}/>
        </Zoomable>
      </div>
      <footer><Legend/></footer>
    </section>
    <main class="paperwork"><div class="panel"><Trace/></div></main>
  </div>
}
