fn flown(ticks: Int, controls: Controls, look_bearing: F64 = 0.0) -> Falcon {
  var falcon = Falcon {}
  for _ in 0..ticks { falcon.fly(controls, look_bearing) }
  falcon
}

const looking = Controls { is_turning_head: true }

test "she banks right to the south, and left to the north" {
  expect flown(30, Controls { bank: 1.0 }).position.y > 1.0
  expect flown(30, Controls { bank: -1.0 }).position.y < -1.0
  expect flown(30, Controls {}).position.y == 0.0
}

test "a tap of a tenth of a second turns her by less than half a band's width" {
  var falcon = flown(5, Controls { bank: 1.0 })
  for _ in 0..20 { falcon.fly(Controls {}, 0.0) }
  expect 1.0 < falcon.heading < 4.0 and falcon.bank == 0.0
}

test "she turns her head just far enough to lay the nearer band on a bearing" {
  expect flown(30, looking, look_bearing: 0.0).head == -40
  expect flown(30, looking, look_bearing: 25.0).head == -15
  expect flown(30, looking, look_bearing: -25.0).head == 15
  expect flown(30, looking, look_bearing: 90.0).head == 50
  expect flown(30, looking, look_bearing: -170.0).head == -70
}

test "she doesn't swap eyes when what she's watching wavers across her course" {
  var falcon = flown(30, looking)
  for _ in 0..30 { falcon.fly(looking, -3.0) }
  expect falcon.head == -43
}

test "her head comes straight when she stops turning it" {
  var falcon = flown(30, looking)
  for _ in 0..10 { falcon.fly(Controls {}, 0.0) }
  expect falcon.head == 0
}

test "she covers less ground with her head turned" {
  expect flown(250, looking).position.x < 0.75 * flown(250, Controls {}).position.x
}
