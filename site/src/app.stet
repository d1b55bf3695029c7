import ./drawing/building { Building }
import ./sample/tower
import ./views/trace { Trace }

view Page() {
  <div class="desk">
    <section class="stage dark" aria-label="The building">
      <header>
        <h1>"Complaints Along the Same Pipe"</h1>
        <p>"The landlord of {tower.name} sees separate cases. See which of them connect."</p>
      </header>
      <div class="picture"><Building/></div>
    </section>
    <main class="paperwork"><div class="panel"><Trace/></div></main>
  </div>
}
