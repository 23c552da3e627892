// Runs a site through a day's digging, in simulated time, and audits it.
import random { Rng }
import ./agenda { Agenda }
import ./audit { Audit, Violation }
import ./history { Envelope, Happening, Tally }
import ./ledger_news { LedgerNews }
import ./network { PacketId }
import ./nodes { Node }
import ./notes { Content, Note, NoteId, TabletId }
import ./recorders
import ./settings { Settings }
import ./site { Site }
import ./weather { Weather, time_between }

const fastest_write = 5ms
const slowest_write = 200ms
const fastest_restart = 1s  // By then, the end of a write that the crash cut short has gone by.
const slowest_restart = 10s

type Event =
  | dig_up(TabletId)
  | spot_link
  | wake(TabletId)
  | arrive(PacketId)
  | finish_write(Node)
  | outage
  | crash(Node)
  | crash_in_next_write(Node)
  | restart(Node)
  | inspect

// What the simulation keeps for each tablet, beside the site.
data Desk {
  awaiting_save: List<Content> = [],  // what the recorder has noted, and not yet seen saved
  seen_saved: Size = 0,               // how many notes the recorder has seen saved
  alarm: Duration? = none,            // when the tablet was last set to wake
}

pub type Verdict = settled | never_settled | broken(Violation)

pub data Outcome { verdict: Verdict, ended: Duration, site: Site, tally: Tally }

pub type Simulation {
  settings: Settings,
  rng: Rng,
  site: Site,
  weather: Weather,
  desks: Map<TabletId, Desk>,
  notes_left: Int,  // how many of the day's notes no recorder has yet seen saved
  agenda: Agenda<Event> = Agenda.new(),
  audit: Audit = Audit.new(),
  bags: List<NoteId> = [],
  writing: Set<Node> = Set(),
  doomed: Set<Node> = Set(),  // these will crash in their next write
  ledger_news: LedgerNews = LedgerNews.new(),
  tally: Tally = Tally {},
  unreported: List<Happening> = [],
  verdict: Verdict? = none,
}

// Passes `watch` each thing that happens, with its time.
pub fn Simulation.run<E>(take self, watch: fn(Duration, Happening) fails E) -> Outcome {
  verdict = @run_to_end(watch)
  Outcome { verdict, ended: @agenda.now, site: @site, tally: @tally }
}

fn Simulation.run_to_end<E>(edit self, watch: fn(Duration, Happening) fails E) -> Verdict {
  loop {
    event = @agenda.next() else panic("there's always an inspection to come")
    @handle(event) catch violation { @verdict = :broken(violation) }
    for happening in @unreported { watch(@agenda.now, happening) }
    @unreported.clear()
    if @verdict is some(verdict) { return verdict }
  }
}

pub fn Simulation.new(settings: Settings) -> Simulation {
  var simulation = Simulation {
    settings,
    rng: random.new(settings.seed),
    site: Site.new(settings.tablets),
    weather: Weather.new(settings),
    desks: Map.of_pairs(List.filled_by(settings.tablets, i => (i + 1, Desk {}))),
    notes_left: settings.finds + settings.links,
  }

  simulation.plan_work()
  simulation.plan_faults()
  simulation
}

fn Simulation.plan_work(edit self) {
  for id in 1..=@settings.tablets { @tend_tablet(id) }
  find_times = List.filled_by(@settings.finds, _ => time_between(edit @rng, 0s, @settings.duration))
  for time in find_times { @agenda.add(time, :dig_up(@any_tablet())) }

  // A link is spotted just after a find is bagged, so the two often race to the registrar.
  for _ in 0..@settings.links {
    @agenda.add(find_times[@rng.below(find_times.size)] + slowest_write, :spot_link)
  }

  @agenda.add(@settings.duration, :inspect)
}

fn Simulation.plan_faults(edit self) {
  for _ in 0..@settings.outages { @add_sometime(:outage) }

  // Writes are brief and are where a crash does most harm, so half the crashes wait for one.
  for _ in 0..@settings.crashes {
    node: Node = if @rng.below(3) == 0 { :registrar } else { :tablet(@any_tablet()) }
    @add_sometime(if @rng.below(2) == 0 { :crash(node) } else { :crash_in_next_write(node) })
  }
}

fn Simulation.record(edit self, take happening: Happening) {
  @tally.count(happening)
  @unreported.push(happening)
}

fn Simulation.any_tablet(edit self) -> TabletId { @rng.between(1, @settings.tablets) }

fn Simulation.add_sometime(edit self, event: Event) {
  @agenda.add(time_between(edit @rng, 0s, @settings.duration), event)
}

fn Simulation.handle(edit self, event: Event) {
  match event {
    :dig_up(id) => @note(id, recorders.dig_up(edit @rng))
    :spot_link => match recorders.spot_link(edit @rng, @bags) {
      some(link) => @note(@any_tablet(), link)
      none => @agenda.add(1s, :spot_link)
    }
    :wake(id) => {
      if @site.call(id, @agenda.now) is some(packet) { @transmit(packet) }
      @tend_tablet(id)
    }
    :arrive(packet) => @arrive(packet)
    :finish_write(node) => @finish_write(node)
    :outage => {
      (id, until) = @weather.start_outage(edit @rng, @agenda.now)
      @record(:out_of_range(id, until))
    }
    :crash(node) => @crash(node)
    :crash_in_next_write(node) => @doomed.add(node)
    :restart(node) => @restart(node)
    :inspect => @inspect()
  }
}

fn Simulation.note(edit self, id: TabletId, content: Content) {
  @desks[id].awaiting_save.push(content)
  if not @site.is_running(:tablet(id)) { return }
  enter(edit @site, id, content)
  @tend_tablet(id)
}

fn enter(edit site: Site, id: TabletId, content: Content) {
  site.write(id, content) catch _ { panic("a recorder only links two different, saved finds") }
}

// The recorder sees that these notes are saved, and writes each find's number on its bag.
fn Simulation.see_saved(edit self, id: TabletId, saved: [Note]) {
  for i, note in saved {
    @audit.check_receipt(note.id, @desks[id].awaiting_save[i])
    @record(:noted(note))
    if note.content is :find(_) { @bags.push(note.id) }
  }

  @desks[id].awaiting_save.remove_range(0, saved.size)
  @desks[id].seen_saved += saved.size
  @notes_left -= saved.size
}

fn Simulation.transmit(edit self, packet: PacketId) {
  envelope = Envelope.of(@site.network.in_flight[packet])
  @record(:sent(envelope))
  match @weather.fate(edit @rng, envelope.tablet(), @agenda.now) {
    :lost => @lose(packet, envelope)
    :arrives(trip) => @agenda.add(trip, :arrive(packet))
    :arrives_twice(trip, second_trip) => {
      @record(:repeated(envelope))
      @agenda.add(trip, :arrive(packet))
      @agenda.add(second_trip, :arrive(@site.repeat(packet)))
    }
  }
}

fn Simulation.lose(edit self, packet: PacketId, envelope: Envelope) {
  @site.lose(packet)
  @record(:lost(envelope))
}

fn Simulation.arrive(edit self, packet: PacketId) {
  message = @site.network.in_flight[packet]
  (envelope, node) = (Envelope.of(message), message.receiver())
  is_away = node is :tablet(id) and not @weather.is_in_range(id, @agenda.now)
  if is_away or not @site.is_running(node) {
    @lose(packet, envelope)
    return
  }

  @record(:delivered(envelope))
  @site.deliver(packet, @agenda.now)
  @tend(node)
}

// A write takes in all that the node holds when it finishes, even what came after it started.
fn Simulation.start_write(edit self, node: Node) {
  if @writing.has(node) { return }
  @writing.add(node)
  @agenda.add(time_between(edit @rng, fastest_write, slowest_write), :finish_write(node))
}

fn Simulation.finish_write(edit self, node: Node) {
  if @doomed.has(node) and @agenda.now < @settings.duration {
    @doomed.swap_remove(node)
    @crash(node)
  }

  @writing.swap_remove(node)
  if not @site.is_running(node) { return }
  match node {
    :registrar => @site.save_registrar()
    :tablet(id) => @see_saved(id, @site.save_tablet(id, @agenda.now))
  }

  @tend(node)
}

// None, some or all of what the node was writing reaches its disk.
fn Simulation.crash(edit self, node: Node) {
  if not @site.is_running(node) { return }
  match node {
    :registrar => {
      registrar = @site.registrar else panic("a node that isn't down is running")
      @site.crash_registrar(@rng.between(0, registrar.unsaved().size))
    }
    :tablet(id) => {
      unsaved = @site.running_tablet(id).unsaved()
      @site.crash_tablet(
        id,
        @rng.between(0, unsaved.lines.size),
        @rng.between(0, unsaved.entries.size),
      )
      @desks[id].alarm = none
    }
  }

  @record(:crashed(node, was_writing: @writing.has(node)))
  @agenda.add(time_between(edit @rng, fastest_restart, slowest_restart), :restart(node))
}

fn Simulation.restart(edit self, node: Node) {
  @record(:restarted(node))
  match node {
    :registrar => @site.restart_registrar()
    :tablet(id) => {
      @site.restart_tablet(id, @agenda.now)

      // The recorder looks for what survived the crash, and enters the rest again.
      @see_saved(id, @site.running_tablet(id).notebook.standing_after(@desks[id].seen_saved))
      for content in @desks[id].awaiting_save { enter(edit @site, id, content) }
    }
  }

  @tend(node)
}

// Starts whatever a node wants done after a change: a write, a message or a timer.
fn Simulation.tend(edit self, node: Node) {
  match node {
    :registrar => @tend_registrar()
    :tablet(id) => @tend_tablet(id)
  }
}

fn Simulation.tend_registrar(edit self) {
  registrar = @site.registrar else return
  if registrar.unsaved().is_empty() {
    for happening in @ledger_news.catch_up(registrar.catalog) { @record(happening) }
  } else {
    @start_write(:registrar)
  }

  for packet in @site.answer() {
    :answer(answer) = @site.network.in_flight[packet] else panic("the registrar sends answers")
    @audit.check_answer(answer, @site.ledger)
    @transmit(packet)
  }
}

fn Simulation.tend_tablet(edit self, id: TabletId) {
  tablet = @site.tablet(id) else return
  (due, has_unsaved) = (tablet.due(), tablet.has_unsaved())
  if has_unsaved { @start_write(:tablet(id)) }

  // An earlier alarm is left to ring, since a tablet that isn't due does nothing.
  if @desks[id].alarm != due {
    @desks[id].alarm = due
    @agenda.add(max(due - @agenda.now, 0s), :wake(id))  // A slow answer can leave it overdue.
  }
}

fn Simulation.inspect(edit self) {
  if @is_settled() {
    for id in 1..=@settings.reachable() {
      @audit.check_settled(@site.running_tablet(id).catalog, @settings.reachable())
    }

    @verdict = :settled
  } else if @agenda.now > @deadline() {
    @verdict = :never_settled
  } else {
    @agenda.add(1s, :inspect)
  }
}

fn Simulation.is_settled(self) -> Bool {
  if @agenda.now <= @weather.quiet_at or @notes_left > 0 { return false }
  for id in 1..=@settings.reachable() {
    if not @site.is_in_sync(id) { return false }
  }

  @site.is_every_node_running()
}

// This is far more than working nodes need. It's so that a run ends if they're stuck.
fn Simulation.deadline(self) -> Duration {
  @weather.quiet_at + 5m + 1s * (@settings.finds + @settings.links)
}
