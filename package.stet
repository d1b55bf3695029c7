stet 56 sha384:658c0ceddce032c2ec93ad0d6c2df790ca35b82e3f3ce2910de0543e517042ed50e513aa28f6096ac7d51be6bb79e9c1

// The sites that the page may load from or send to. It checks each address against this as it runs (stet doc NEEDS, Pages).
limits site
  may connect to self

  // Only agreements and causes are kept, and nothing is sent but to this browser's other tabs.
  only site/src/consent, site/src/notebook, site/src/seal may use Storage
  only site/src/consent may use Messages
  nobody may use Http, Nav, Dom.load, Dom.link

  // The code that records causes can't tick or untick a household.
  only site/src/views/printing may use site/src/consent.stet
  only site/src/consent may use site/src/seal.stet

  // The printed sheet, its chart and its wording are left off these lists, since the inquiry, the log
  // and the screen's views have every door and description.
  only site/src/app, site/src/views/browse, site/src/views/pieces, site/src/views/printing, site/src/views/ranking, site/src/views/stage, site/src/views/trace may use site/src/inquiry.stet
  only site/src/inquiry, site/src/notebook, site/src/drawing/timeline may use site/src/sample/log.stet
  only site/src/app, site/src/inquiry, site/src/views/browse, site/src/views/printing, site/src/views/rows, site/src/views/stage, site/src/views/trace may use site/src/notebook.stet
  only site/src/views/ranking, site/src/views/trace may use site/src/views/rows.stet
  only site/src/app, site/src/views/stage may use site/src/views/browse.stet, site/src/views/printing.stet, site/src/views/ranking.stet, site/src/views/stage.stet, site/src/views/trace.stet, site/src/drawing/building.stet, site/src/drawing/timeline.stet

ui site/
