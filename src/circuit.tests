import ./inputs

const network = inputs.network(
  "sub,11,\nnear,1,\nfar,1,\nshop,1,",
  "L1,near,far,3,-4,100\nL2,near,shop,0,0,100",
  "T1,sub,near,200,1,4,1.25",
)

fn circuit_of(loads: [Load]) -> Circuit {
  Circuit(network, loads, Limits { min_voltage: 0.75, max_voltage: 1.25 })
}

test "a tap is folded into the impedances and the limits beyond it" {
  far = circuit_of([]).links[2]
  expect far.parent == 1 and far.depth == 2 and far.scale == 1.25
  expect far.impedance.is_near(0.005 / 1.5625, 1e-12)
  expect 0.36 < far.floor < 0.360001 and 0.999998 < far.ceiling < 1.0
  expect far.rating.is_near(216.506, 0.001)
}

test "children, loads and solar are found by node" {
  load = Load { node: 3, kw: 3.0, kvar: -4.0, shape: 0 }
  found = circuit_of([load, Load { ..load, node: 1, shape: 1 }, Load { ..load, shape: 2 }])
  expect found.children(0) == (1, 2) and found.children(1) == (2, 4) and found.children(3) == (4, 4)
  expect found.draws_at(3).map(draw => (draw.kva, draw.shape)) == [(5.0, 0), (5.0, 2)]
  expect found.draws_at(2).is_empty()
  expect found.totals([0, 1, 10, 100]) == [111, 111, 10, 100]
  expect found.totals_with_one([0, 1, 10, 100], [0, 2, 5, 3]) == [116, 116, 15, 103]
}
