// The ranking of clusters.
import ../inquiry
import ../rules/clusters { Cluster, Outbreak }
import ../rules/reports { households, log_days }
import ../sample/calendar { date_text }
import ./pieces { EvidenceButton, RouteIcon, SpanSlider }
import ./rows { Rows, TakenOff }
import ./wording { days, part_name }

const open_summary = "open-cluster"

pub view Ranking() {
  <header>
    <h2>"Where the complaints keep gathering"</h2>
    <p class="muted">
      "An outbreak is a run of reports, each within {days(inquiry.search.span)} of the last, that "
      "one fault could explain. It takes three households on a drain or a wall, or two on a roof or "
      "a floor. Clusters rank by households, then by faults that came back."
    </p>
  </header>
  <SpanSlider/>
  <Group title="Recurring" is_recurring={true}/>
  <Group title="Only once so far" is_recurring={false}/>
}

view Group(title: Str, is_recurring: Bool) {
  <section class="group">
    <h3>{title}</h3>
    if not inquiry.ranking.any(it => it.is_recurring() == is_recurring) {
      <p class="muted">"There are none at this span."</p>
    }
    for at, cluster in inquiry.ranking
        if cluster.is_recurring() == is_recurring
        key part_name(cluster.part) {
      // allow(old-index): the card uses its old rank only to see whether it has moved.
      <Card rank={at + 1} cluster={cluster}/>
    }
  </section>
}

view Card(rank: Int, cluster: Cluster) {
  is_open = inquiry.cluster?.part == cluster.part

  fn keep_open() {
    // Working on a cluster chooses it, as a click on its heading does.
    inquiry.choose_cluster(cluster.part)

    // If this card has moved or gone, the member is taken to the one that's open.
    now_at = inquiry.ranking.find_where(it => {
      it.part == cluster.part and it.is_recurring() == cluster.is_recurring()
    })

    if now_at != rank - 1 { Window.focus(open_summary) }
  }

  <article class="cluster route-{cluster.part.route().name}" class.open={is_open}>
    <button
      class="plain summary"
      id={if is_open { open_summary }}
      aria-expanded={is_open}
      on.click={
        inquiry.choose_cluster(cluster.part)

        // As a long cluster closes above this one, it could pull it out of sight.
        Window.scroll_into_view(open_summary)
      }
    >
      <span class="rank">"{rank}"</span>
      <strong><RouteIcon route={cluster.part.route()}/>{part_name(cluster.part)}</strong>
      <span class="figures">
        "{cluster.households} households · {cluster.outbreaks.size.with_noun("outbreak", "outbreaks")} · "
        "{cluster.reports().size} reports · "
        <span class.returned={cluster.returns > 0}>"{cluster.returns} came back"</span>
      </span>
      <History outbreaks={cluster.outbreaks}/>
    </button>
    if is_open {
      <Outbreaks cluster={cluster}/>
      <div class="members">
        <Rows reports={cluster.reports()} label="The cluster, by date" on.record={keep_open()}/>
        <TakenOff reports={inquiry.topic.taken_off} from="cluster" on.record={keep_open()}/>
      </div>
    }
  </article>
}

// When the outbreaks were, across the whole log.
view History(outbreaks: [Outbreak]) {
  <svg class="history" viewBox="0 0 {log_days} 1" preserveAspectRatio="none" aria-hidden="true">
    for outbreak in outbreaks key outbreak[0].day {
      (first, last) = (outbreak[0].day, outbreak[outbreak.size - 1].day)
      <rect x={first - 2} width={last - first + 4} height="1"/>
    }
  </svg>
}

view Outbreaks(cluster: Cluster) {
  <div class="outbreaks">
    <p class="eyebrow">"Trace the outbreak that began on"</p>
    for outbreak in cluster.outbreaks key outbreak[0].day {
      <button class="small" on.click={inquiry.trace_outbreak(cluster.part, outbreak[0].id)}>
        "{date_text(outbreak[0].day)} · {households(outbreak).size} homes"
      </button>
    }
    <p class="next"><EvidenceButton/></p>
  </div>
}
