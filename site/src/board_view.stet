// Every store, for the pricing team: possible overcharges, then late stores, then the rest.
import icons { Icon }
import widgets/relative_time { RelativeTime }
import ../../share/prices { dollars }
import ../../src/board { Standing }
import ../../src/lines { Line }
import ../../src/shelves { Status }
import ./price_views { PairView, next_step_text, skipped_text, status_tone, when }

pub view BoardView(standings: List<Standing>) {
  <title>"Overview"</title>
  <header>
    <hgroup>
      <h1>"Overview"</h1>
      <p>"Going by the label and register prices that each store last confirmed."</p>
    </hgroup>
  </header>
  if standings.is_empty() {
    <GettingStarted/>
    return
  }

  <dl class="stats">
    for status in Status.all if status is not :not_stocked {
      count = having(standings, status).size
      <div>
        <dt>{heading(status)}</dt>
        <dd class={if count > 0 and status is :overcharging | :late { status_tone(status) }}>
          {count.with_noun("store", "stores")}
        </dd>
      </div>
    }
  </dl>
  <UrgentStores
    status={:overcharging}
    stores={having(standings, :overcharging)}
    none_text="No store's register is above its label."
  />
  <UrgentStores
    status={:late}
    stores={having(standings, :late)}
    none_text="No store is merely late."
  />
  <div class="columns">
    <CalmStores status={:under_way} stores={having(standings, :under_way)}/>
    <CalmStores status={:done} stores={having(standings, :done)}/>
  </div>
}

// A closed store is shown only while it has an overcharge.
fn having(standings: [Standing], status: Status) -> List<Standing> {
  standings.filter(
    it => it.status == status and (status is :overcharging or not it.store.is_closed)
  )
}

table heading(status: Status) -> Str {
  :overcharging => "Possible overcharges"
  :late         => "Late"
  :under_way    => "On schedule"
  :done         => "Up to date"
  :not_stocked  => "Not stocked"
}

view GettingStarted() {
  <ol class="card getting-started">
    <li><a href="/stores">"Add your stores."</a></li>
    <li><a href="/products">"Add your products,"</a> " at the prices that they have today."</li>
    <li><a href="/people">"Invite each store's staff."</a></li>
    <li>"Announce a new price, and watch the stores check in here."</li>
  </ol>
}

view UrgentStores(status: Status, stores: List<Standing>, none_text: Str) {
  <section class="cards">
    <h2>{heading(status)}</h2>
    if stores.is_empty() {
      <p class="all-clear"><Icon name={icons.circle_check_big}/>{none_text}</p>
    }
    for standing in stores { <UrgentStore standing={standing}/> }
  </section>
}

view UrgentStore(standing: Standing) {
  live tally = standing.tally
  live total = if standing.status is :overcharging { @tally.overcharging } else { @tally.late }

  <div class="standing standing-{standing.status.name}">
    <div class="row">
      <h3><a href="/stores/{standing.id}">{standing.store.name}</a></h3>
      if @tally.overcharging > 0 {
        <span class="badge danger">
          {@tally.overcharging.with_noun("overcharge", "overcharges")}
        </span>
      }
      if @tally.late > 0 { <span class="badge warning">"{@tally.late} late"</span> }
      if @tally.under_way > 0 { <span class="badge">"{@tally.under_way} on schedule"</span> }
    </div>
    <ul>
      for line in standing.worst_lines { <UrgentLine line={line}/> }
    </ul>
    if @total > standing.worst_lines.size {
      <a class="more" href="/stores/{standing.id}">
        "And {@total - standing.worst_lines.size} more"
      </a>
    }
  </div>
}

view UrgentLine(line: Line) {
  <li>
    <div class="two-lines">
      <strong>{line.name}</strong>
      if line.skipped > 0 { <small>{skipped_text(line.skipped)}</small> }
    </div>
    <PairView pair={line.pair}/>
    <div class="two-lines">
      if line.overcharging_since is some(since) {
        <strong class="danger">"{dollars(line.pair.overcharge())} over the label"</strong>
        <small>"Began " <RelativeTime at={since} is_past={true}/></small>
      } else {
        <span class="warning">"Was due {when(line.due)}"</span>
      }
    </div>
    <span>"Next: {next_step_text(line.pair, line.latest.price)}"</span>
  </li>
}

view CalmStores(status: Status, stores: List<Standing>) {
  if stores.is_empty() { return }
  <section class="cards">
    <h2>{heading(status)}</h2>
    <ul class="list calm">
      for standing in stores {
        <li>
          <div><a href="/stores/{standing.id}">{standing.store.name}</a></div>
          if standing.worst_lines.first() is some(soonest) {
            <span class="muted">
              "{standing.tally.under_way} to do, the first by {when(soonest.due)}"
            </span>
          }
        </li>
      }
    </ul>
  </section>
}
