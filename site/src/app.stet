import widgets/dialog
import widgets/list_keys
import ./inquiry { Panel }
import ./notebook
import ./views/browse { Browse }
import ./views/printing { Printing, Printout }
import ./views/ranking { Ranking }
import ./views/stage { Stage }
import ./views/trace { Trace }

view Page() {
  <div class="desk">
    <Stage/>
    <main class="paperwork" tabindex="-1">
      <PanelTabs/>
      <CauseStorageWarning/>
      // The key starts each panel at its top, wherever the last one was scrolled to.
      <div
        id="panel"
        class="panel"
        role="tabpanel"
        aria-labelledby="tab-{inquiry.panel.name}"
        tabindex="0"
        key={inquiry.panel}
      >
        match inquiry.panel {
          :reports => <Browse/>
          :trace => <Trace/>
          :clusters => <Ranking/>
          :evidence => <Printing/>
        }
      </div>
    </main>
    <dialog.ConfirmDialog/>
  </div>

  // The desk shows every door, so on paper it's replaced by this, however the printing was started.
  <div class="printout"><Printout/></div>
}

// Causes bear on every panel, so this is above them all.
view CauseStorageWarning() {
  if notebook.is_unsaved {
    <p class="alert warning storage-warning" role="alert">
      "The causes couldn't be saved. They apply in this tab, and will be lost with it."
    </p>
  } else if notebook.is_unreadable {
    <p class="alert warning storage-warning" role="alert">
      "The saved causes couldn't be read, so every cause is “Not known”."
    </p>
  }
}

// Opening Trace or Clusters changes the list, so the arrow keys move only the focus. A tab is a
// button, and Enter and Space click it.
view PanelTabs() {
  <div id="panels" role="tablist" aria-label="Panels">
    for panel in Panel.all {
      is_open = panel == inquiry.panel
      <button
        id="tab-{panel.name}"
        role="tab"
        aria-selected={is_open}
        aria-controls="panel"
        tabindex={if is_open { 0 } else { -1 }}
        on.click={inquiry.show(panel)}
        on.keydown={move_focus(panel, event)}
      >
        {panel.label}
      </button>
    }
  </div>
}

fn move_focus(from: Panel, event: KeyEvent) {
  if event.alt or event.ctrl or event.meta { return }
  move = list_keys.move_for(event.key, :row) else return
  to = list_keys.item_after(move, Int(from), Panel.all.size, :wrap, _ => true) else return
  event.prevent_default()
  Window.focus("tab-{Panel.all[to].name}")
}
