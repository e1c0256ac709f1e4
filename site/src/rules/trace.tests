import ./collision { Party }
import ./listening { knock, party }

test "pendants clink in pairs, and anything with a link in it swishes" {
  var trace = Trace()
  link = Party { hook: 5, piece: :link(20) }
  (leaf, bell) = (party(:leaf, 3, hook: 4), party(:bell, 9, hook: 6))
  trace.add(
    [knock(leaf, bell), knock(leaf, link), knock(link, link), knock(link, link, time: 0.06)],
    0.06,
  )
  expect trace.clinks.map(it => (it.hook else -1, it.pendant.name()))
    == [(4, "39 mm leaf"), (6, "47 mm bell")]
  expect trace.swishes.map(it => it.count) == [2, 1]
  expect trace.latest == (trace.clinks[0], some(trace.clinks[1]))
}

test "a strike is one clink, on no hook, and is the latest pair" {
  var trace = Trace()
  trace.add([knock(party(:leaf, 3), Party { hook: 11, piece: :striker })], 0.0)
  expect trace.clinks.size == 1 and trace.clinks[0].hook is none and trace.swishes.is_empty()
  expect trace.latest == (trace.clinks[0], none)
}

test "the trace stops a second after the last collision, and keeps seven seconds" {
  var trace = Trace()
  for time in [1.0, 4.0] {
    trace.add([knock(party(:leaf, 3), party(:bell, 9), time: time)], time)
  }

  trace.add([], 60.0)
  expect trace.end == 5.0 and trace.clinks.size == 4

  link = Party { hook: 5, piece: :link(20) }
  trace.add([knock(link, link, time: 61.0)], 61.0)
  expect trace.end == 61.0 and trace.clinks.is_empty() and trace.latest is not none
}
