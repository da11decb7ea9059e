// Where each lesson takes place.
import ./course { Course, Wind, home_tower }
import ./tower { Tower }
import ./vector { Vector }

pub const sideways_look = Course {
  drop_point: Vector { x: 520.0 },
  fall_seconds: 16,
  wind: Wind { angle: 70.0, swing: 60.0, drift: 4 },
  towers: [
    home_tower,
    Tower(90.0, -215.0, 70.0, 70.0), Tower(350.0, -265.0, 96.0, 60.0),
    Tower(150.0, 235.0, 90.0, 64.0), Tower(440.0, 285.0, 64.0, 76.0),
    Tower(680.0, -150.0, 64.0, 84.0),
  ],
}

pub const other_eye = Course {
  drop_point: Vector { x: 540.0 },
  fall_seconds: 15,
  wind: Wind { angle: 20.0, swing: 70.0, drift: 6 },
  towers: [
    home_tower,
    Tower(170.0, -115.0, 70.0, 80.0), Tower(320.0, -150.0, 84.0, 110.0),
    Tower(480.0, -190.0, 64.0, 64.0), Tower(90.0, 225.0, 76.0, 60.0),
    Tower(400.0, 275.0, 100.0, 60.0),
  ],
}

pub const restless_scrap = Course {
  drop_point: Vector { x: 520.0 },
  fall_seconds: 16,
  wind: Wind { angle: 0.0, swing: 170.0, drift: 14 },
  towers: [
    home_tower,
    Tower(60.0, -190.0, 60.0, 84.0), Tower(300.0, -275.0, 80.0, 64.0),
    Tower(110.0, 215.0, 70.0, 70.0), Tower(350.0, 280.0, 110.0, 56.0),
  ],
}

pub const out_of_sight = Course {
  drop_point: Vector { x: 600.0 },
  fall_seconds: 16,
  wind: Wind { angle: 180.0, swing: 110.0, drift: 9 },
  towers: [
    home_tower,
    Tower(280.0, -72.0, 70.0, 44.0), Tower(280.0, 72.0, 70.0, 44.0),
    Tower(100.0, -220.0, 70.0, 70.0), Tower(180.0, 260.0, 90.0, 60.0),
    Tower(620.0, -255.0, 64.0, 80.0), Tower(650.0, 245.0, 76.0, 76.0),
  ],
}

pub const narrows = Course {
  drop_point: Vector { x: 620.0 },
  fall_seconds: 15,
  wind: Wind { angle: 180.0, swing: 60.0, drift: 6 },
  towers: [
    home_tower,
    Tower(310.0, -95.0, 56.0, 56.0), Tower(310.0, -255.0, 80.0, 110.0),
    Tower(190.0, 120.0, 76.0, 110.0), Tower(350.0, 175.0, 90.0, 130.0),
    Tower(110.0, -225.0, 64.0, 64.0), Tower(540.0, 205.0, 64.0, 64.0),
  ],
}

pub const change_of_eye = Course {
  drop_point: Vector { x: 680.0 },
  fall_seconds: 17,
  wind: Wind { angle: 160.0, swing: 70.0, drift: 6 },
  towers: [
    home_tower,
    Tower(150.0, 125.0, 90.0, 130.0), Tower(430.0, -205.0, 90.0, 170.0),
    Tower(575.0, -170.0, 70.0, 90.0), Tower(90.0, -220.0, 64.0, 64.0),
    Tower(330.0, 235.0, 84.0, 70.0), Tower(660.0, 235.0, 70.0, 70.0),
  ],
}

pub const long_stoop = Course {
  drop_point: Vector { x: 920.0 },
  fall_seconds: 18,
  wind: Wind { angle: 180.0, swing: 140.0, drift: 7 },
  towers: [
    home_tower,
    Tower(330.0, -95.0, 60.0, 60.0), Tower(520.0, 120.0, 70.0, 56.0),
    Tower(130.0, -235.0, 76.0, 76.0), Tower(170.0, 260.0, 84.0, 64.0),
    Tower(560.0, -360.0, 110.0, 70.0), Tower(620.0, 365.0, 70.0, 84.0),
    Tower(960.0, -290.0, 70.0, 70.0), Tower(990.0, 270.0, 80.0, 64.0),
  ],
}

pub const downtown = Course {
  drop_point: Vector { x: 700.0 },
  fall_seconds: 15,
  wind: Wind { angle: 170.0, swing: 120.0, drift: 10 },
  towers: [
    home_tower,
    Tower(130.0, -95.0, 64.0, 64.0), Tower(270.0, -170.0, 70.0, 90.0),
    Tower(420.0, -115.0, 60.0, 70.0), Tower(440.0, -255.0, 84.0, 70.0),
    Tower(600.0, -215.0, 64.0, 64.0), Tower(70.0, 150.0, 60.0, 70.0),
    Tower(230.0, 72.0, 44.0, 44.0), Tower(230.0, 245.0, 80.0, 80.0),
    Tower(400.0, 112.0, 50.0, 44.0), Tower(410.0, 295.0, 90.0, 70.0),
    Tower(600.0, 280.0, 64.0, 70.0), Tower(800.0, 160.0, 64.0, 84.0),
    Tower(790.0, -150.0, 70.0, 70.0),
  ],
}
