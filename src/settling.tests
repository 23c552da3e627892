import ./dig { Dig }

// Tablet 1 has this many finds on its disk, and has uploaded none.
fn dig_with(finds: Size) -> Dig {
  var dig = Dig { site: Site.new(2) }
  for _ in 0..finds { _ = dig.record(1, :find("shard")) }
  dig
}

test "an exchange uploads a batch of notes, or fetches a page of the catalog" {
  var dig = dig_with(300)
  for batch in 1..=10 {
    expect not dig.site.is_in_sync(1)
    exchange(edit dig.site, 1, 0s)
    expect dig.site.stations[1].disk.entries.size == min(32 * batch, 300)
  }

  for have in [256, 300] {
    expect not dig.site.is_in_sync(2)
    exchange(edit dig.site, 2, 0s)
    expect dig.site.stations[2].disk.entries.size == have
  }

  expect dig.site.is_in_sync(1) and dig.site.is_in_sync(2)
}

test "a site settles from the middle of a storm, and without its stranded tablet" {
  var dig = dig_with(70)
  dig.site.write(2, :find("unsaved"))
  _ = dig.site.repeat(dig.call(1) else panic("it's due"))
  exchange(edit dig.site, 1, 0s)
  dig.site.crash_tablet(1, 0, 0)
  dig.site.crash_registrar(0)

  settle(edit dig.site, [1], 1m)
  expect dig.site.ledger.size == 70 and dig.site.is_in_sync(1) and not dig.site.is_in_sync(2)

  settle(edit dig.site, [1, 2], 2m)
  expect dig.site.ledger.size == 71 and dig.site.is_in_sync(1) and dig.site.is_in_sync(2)
}
