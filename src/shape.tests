test "volumes are the familiar ones" {
  expect Shape.slab.volume(1.0, 3.0) == 2.0
  expect Shape.cylinder.volume(1.0, 3.0).is_near(8.0 * pi, 1e-12)
  expect Shape.sphere.volume(0.0, 3.0).is_near(36.0 * pi, 1e-12)
}

test "a thin shell is like a slab of the same area" {
  shape = each(Shape.all)
  thickness = 1.0 / 1073741824.0
  area = shape.area(2.0)
  expect (shape.volume(2.0, 2.0 + thickness) / thickness).is_near(area, 1e-7)
  expect (thickness / shape.resistance(2.0, 2.0 + thickness)).is_near(area, 1e-7)
}

test "a split has its share of the volume inside it" {
  shape = each(Shape.all)
  expect shape.volume(1.0, shape.split(1.0, 3.0, 0.25)).is_near(shape.volume(1.0, 3.0) / 4.0, 1e-12)
}
