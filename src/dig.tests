// Short ways to drive a site in tests.
import ./network { PacketId }
import ./notes { Content, NoteId, TabletId }
import ./site { Site }

// A site with a clock, which moves far enough between calls that a tablet is always due.
pub data Dig { site: Site = Site.new(3), now: Duration = 0s }

pub fn Dig.record(edit self, tablet: TabletId, content: Content) -> NoteId {
  @site.write(tablet, content)
  @site.save_tablet(tablet, @now)[0].id
}

pub fn Dig.call(edit self, tablet: TabletId) -> PacketId? {
  @now += 1m
  @site.call(tablet, @now)
}

// The registrar gets the tablet's request, and has yet to save it.
pub fn Dig.upload(edit self, tablet: TabletId) {
  @site.deliver(@call(tablet) else panic("the tablet is down"), @now)
}

// The tablet uploads and gets its answer, and has yet to save it.
pub fn Dig.fetch(edit self, tablet: TabletId) {
  @upload(tablet)
  @site.save_registrar()
  for packet in @site.answer() { @site.deliver(packet, @now) }
}

pub fn Dig.sync(edit self, tablet: TabletId) {
  @fetch(tablet)
  _ = @site.save_tablet(tablet, @now)
}
