import ./audit { Violation }
import ./samples { id }

test verdict_text {
  :settled, 61005ms  => "settled by 1:01.005, and every rule held"
  :never_settled, 2h => "FAILED: still not settled at 120:00.000"
  :broken(Violation { rule: :one_number, note: id(2, 7) }), 0s =>
    "FAILED at 0:00.000: T2-7 has had two permanent numbers"
}

test "each tablet's line says how far behind it is" {
  var site = Site.new(2)
  site.write(1, :find("coin"))
  _ = site.save_tablet(1, 0s)
  site.deliver(site.call(1, 0s) else panic("it's due"), 0s)
  site.save_registrar()
  site.crash_tablet(2, 0, 0)
  expect tablets_text(site) == """
    Tablets
      T1  has 0 of 1 entry  1 note still to upload
      T2  down


    """
}
