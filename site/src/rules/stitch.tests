// Works a stitch on threads that are named by letters, where a dot is an empty place.
fn worked(stitch: Stitch, threads: Str) -> Text {
  hand = stitch.work([threads[0] != '.', threads[1] != '.', threads[2] != '.', threads[3] != '.'])
  hand.routes.map(route => "{Char(threads[route.start])}").join("")
}

test "each stitch leaves the threads where a lacemaker would" {
  expect worked(:cloth, "abcd") == "cdab"
  expect worked(:cord, "abcd") == "cdab"
  expect worked(:half, "abcd") == "bdac"
  expect worked(:tulle, "abcd") == "acbd"
  expect worked(:torchon, "abcd") == "dcba"
  expect worked(:eyelet, "abcd") == "abcd"
}

test "a route counts the twists before the pin apart from the crossings at it" {
  routes = Stitch.tulle.work([true; 4]).routes
  expect routes.map(route => route.twists) == [2, 2, 2, 2]
  expect routes.map(route => route.entry) == [0, 2, 1, 3]
  expect routes.map(route => route.crossings) == [0, 1, 1, 0]
}

test "three threads are still worked together" {
  expect worked(:tulle, "a.cd") == ".cad"
  expect worked(:cloth, "ab.d") == "dba."
}

test "a pair shares its threads with one that has none" {
  expect worked(:tulle, "ab..") == ".ba."
  expect worked(:cloth, "..cd") == ".cd."
}

test "a lone thread carries on into the gap" {
  expect worked(:tulle, "a...") == "..a."
  expect worked(:tulle, "...d") == ".d.."
}
