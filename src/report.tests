import ./audit { Violation }
import ./dig { Dig }
import ./samples { id }

test verdict_text {
  :settled, 61005ms  => "settled by 1:01.005, and every rule held"
  :never_settled, 2h => "FAILED: still not settled at 120:00.000"
  :broken(Violation { rule: :one_number, note: id(2, 7) }), 0s =>
    "FAILED at 0:00.000: T2-7 has had two permanent numbers"
}

test "each tablet's line says how far behind it is" {
  var dig = Dig { site: Site.new(2) }
  _ = dig.record(1, :find("coin"))
  dig.upload(1)
  dig.site.save_registrar()
  dig.site.crash_tablet(2, 0, 0)
  expect tablets_text(dig.site) == """
    Tablets
      T1  has 0 of 1 entry  1 note still to upload
      T2  down


    """
}
