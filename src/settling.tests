// Tablet 1 has this many finds on its disk, and has uploaded none.
fn site_with(finds: Size) -> Site {
  var site = Site.new(2)
  for _ in 0..finds { site.write(1, :find("shard")) }
  _ = site.save_tablet(1, 0s)
  site
}

test "an exchange uploads a batch of notes, or fetches a page of the catalog" {
  var site = site_with(300)
  for batch in 1..=10 {
    expect not site.is_in_sync(1)
    exchange(edit site, 1, 0s)
    expect site.stations[1].disk.entries.size == min(32 * batch, 300)
  }

  for have in [256, 300] {
    expect not site.is_in_sync(2)
    exchange(edit site, 2, 0s)
    expect site.stations[2].disk.entries.size == have
  }

  expect site.is_in_sync(1) and site.is_in_sync(2)
}

test "a site settles from the middle of a storm, and without its stranded tablet" {
  var site = site_with(70)
  site.write(2, :find("unsaved"))
  _ = site.repeat(site.call(1, 0s) else panic("it's due"))
  exchange(edit site, 1, 0s)
  site.crash_tablet(1, 0, 0)
  site.crash_registrar(0)

  settle(edit site, [1], 1m)
  expect site.ledger.size == 70 and site.is_in_sync(1) and not site.is_in_sync(2)

  settle(edit site, [1, 2], 2m)
  expect site.ledger.size == 71 and site.is_in_sync(1) and site.is_in_sync(2)
}
