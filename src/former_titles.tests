// What becomes of a title when its document is given another.
import server/scenarios { kill, start }
import ./catalog
import ./main { play }
import ./office { asks, enter, open_office, retitle, titled }
import ./worksheets

with scenarios

test "a title that a released document has had is refused, with its present one" {
  play(() => {
    (office, bo) = (open_office(), asks("bo"))
    paving = enter(office.clerk, "Paving contract")
    _ = office.release_to("ann", [paving])
    retitle(office.clerk, paving, "Road contract")
    retitle(office.clerk, paving, "Road contract 2026")
    if each(false, true) {
      kill()
      start([])
    }

    for title in ["PAVING  contract", "Paving contract", "Road contract", "road contract 2026"] {
      expect enter(office.clerk, title) fails e and e.message.contains("“Road contract 2026”")
      expect office.clerk.send(Server.worksheets.add_new(bo.id, titled(title))) fails e
        and e.message.contains("“Road contract 2026”")
      expect retitle(office.clerk, office.invoice, title) fails e
        and e.message.contains("“Road contract 2026”")
    }
  })
}

test "a title that's given up before the first release is free" {
  play(() => {
    office = open_office()
    memo = enter(office.clerk, "Draft memo")
    is_accepted_first = each(false, true)
    if not is_accepted_first { retitle(office.clerk, memo, "Final memo") }
    ann = office.order_for("ann", [memo])
    if is_accepted_first { retitle(office.clerk, memo, "Final memo") }
    office.release(ann.id, [memo])
    expect office.order_for("bo", [enter(office.clerk, "Draft memo")]).order().fee() == 2000
  })
}
