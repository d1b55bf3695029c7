import widgets/tabs
import ./inquiry { Panel }
import ./views/browse { Browse }
import ./views/printing { Printing, Printout }
import ./views/ranking { Ranking }
import ./views/stage { Stage }
import ./views/trace { Trace }

view Page() {
  <div class="desk">
    <Stage/>
    <main class="paperwork" tabindex="-1">
      <tabs.Tabs
        id="panels"
        aria-label="Panels"
        items={Panel.all}
        selected={inquiry.panel}
        on.select={inquiry.show(value)}
      >
        view label(panel) { {panel.label} }
      </tabs.Tabs>
      // The key starts each panel at its top, wherever the last one was scrolled to.
      <tabs.Panel id="panels" class="panel" key={inquiry.panel}>
        match inquiry.panel {
          :reports => <Browse/>
          :trace => <Trace/>
          :clusters => <Ranking/>
          :evidence => <Printing/>
        }
      </tabs.Panel>
    </main>
  </div>

  // The desk shows every door, so on paper it's replaced by this, however the printing was started.
  <div class="printout"><Printout/></div>
}
