import tasks

// Everyone's saves wait for an acceptance, and a resident can repeat a refused one at will.
test "refusing the most ticks that fit in a call is quick, however long the estimate" {
  lines = List.filled_by(20_000, n => Line {
    document_id: n.zero_pad(32),
    title: "Permit",
    pages: 1,
    review_minutes: 1,
  })

  var offered = Request("Permits", "", Moment.epoch())
  offered.offer(Rates { per_page: 0.25, per_hour: 30.00 }, 50.00, lines, Moment.epoch())
  ticked_ids = List.filled(56_000, copy lines[19_999].document_id) + [Text("made-up")]

  refusal = tasks.isolated(limits: tasks.Limits { cpu: :total(2s) }, () => {
    var request = copy offered
    request.accept(1, ticked_ids, [], Moment.epoch()) catch e { return some(copy e.message) }
    none
  })

  expect refusal == "One of those documents isn't in this estimate."
}
