import ./chart { art_with, fastener, rivet, screw, seat }

test "the chart supports allowing a claim that no one invention has" {
  coverage = Coverage(art_with([[seat, rivet], [screw]]))
  expect Decision.allowed.is_supported(coverage, [seat, screw])
  expect not Decision.allowed.is_supported(coverage, [seat, fastener])
}

test "a rejection is supported only by the inventions that it cites" {
  coverage = Coverage(art_with([[seat, rivet], [screw], [fastener]]))
  expect Decision.anticipated(1).is_supported(coverage, [seat, fastener])
  expect not Decision.anticipated(each(2, 3, 99)).is_supported(coverage, [seat, fastener])
  expect Decision.obvious(1, 2).is_supported(coverage, [seat, screw])
  expect not Decision.obvious(1, 3).is_supported(coverage, [seat, screw])
  expect not Decision.obvious(1, 99).is_supported(coverage, [seat])
}

test "the chart never supports a citation of an invention that isn't there, but always “unclear”" {
  coverage = Coverage(art_with([[seat, screw]]))
  expect not Decision.obvious(99, 1).is_supported(coverage, [seat])
  expect Decision.unclear.is_supported(coverage, [each(seat, rivet)])
  expect Decision.allowed.is_supported(Coverage(art_with([])), [seat])
}

test "the chart supports allowing a claim just when it's new, and the client's invention has it all" {
  art = art_with([[rivet], [seat, screw]])
  coverage =
    Coverage(PriorArt { ..art, inventions: art.inventions[..1], client: art.inventions[1] })
  (claimed, supported): (List<TermId>, List<Decision>) = each(
    ([seat, fastener], [:allowed]),
    ([fastener], [:anticipated(1)]),
    ([seat, rivet], [:undisclosed]),
    ([rivet], [:anticipated(1), :undisclosed]),
  )

  decisions: [Decision] = [:allowed, :anticipated(1), :anticipated(2), :undisclosed]
  expect decisions.filter(it => it.is_supported(coverage, claimed)) == supported
}

test "with no client's invention, nothing is undisclosed" {
  expect not Decision.undisclosed.is_supported(Coverage(art_with([[rivet]])), [seat])
}
