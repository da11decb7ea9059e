import ../rules/lesson { Lesson }

test "the balcony shows every tower's top, its mast and the drop, in each set lesson and any window" {
  course = each(Lesson.all[..8]).course(0)
  (width, height) =
    each((360.0, 281.0), (371.0, 255.0), (920.0, 608.0), (820.0, 484.0), (2200.0, 700.0))
  covered = each(0.0, 70.0)
  camera = Camera.surveying(course, Vector { x: width, y: height }, covered)
  (low, high) =
    (camera.to_world(Vector {}), camera.to_world(Vector { x: width, y: height - covered }))

  var places: List<Vector> = [course.drop_point]
  for tower in course.towers {
    half = Vector { x: tower.width, y: tower.depth } / 2.0
    places.extend([tower.center - half, tower.center + half, camera.at_level(tower.center, 1.075)])
  }

  for place in places { expect low.x < place.x < high.x and low.y < place.y < high.y }
}
