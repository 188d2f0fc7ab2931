test "the camera shows right as right, up as up, and nearer as lower" {
  expect camera.spot(vec3(1.0, 0.0, 0.0)).x > 9.0
  expect camera.at(vec3(0.0, 1.0, 0.0)) == "0 -8.9"
  expect camera.spot(vec3(0.0, 0.0, 1.0)).y > 0.0
  expect camera.at(camera.toward * 50.0) == "0 0"
}

test "a shadow touches what stands on the table, and falls away from the lamp" {
  foot = vec3(3.0, 0.0, 7.0)
  expect lamp.at(foot) == camera.at(foot)
  expect lamp.at(foot + lamp.toward * 9.0) == camera.at(foot)
}

expect number(-0.04) == "0"
expect number(1.26) == "1.3"
