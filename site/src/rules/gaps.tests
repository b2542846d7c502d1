import ./fixtures { ada, adding, bo, counting, cy, maps, march, teach, troupe }

test "there are no gaps before anything has been taught" {
  expect catch_ups(troupe(), march(1)).is_empty()
}

test "a child who missed a lesson can catch up with one who didn't grasp it" {
  var book = troupe()
  teach(edit book, 4, maps, came: [ada])

  // Bo wasn't there either, but doesn't need Maps.
  expect catch_ups(book, march(1)) == [CatchUp { topic: maps, ready: [ada, cy], waiting: [] }]
  teach(edit book, 5, maps, understood: [ada, cy])
  expect catch_ups(book, march(1)).is_empty()
}

test "a child who lacks an earlier topic waits, and the largest ready group comes first" {
  var book = troupe()
  teach(edit book, 4, counting, understood: [ada])
  teach(edit book, 5, adding, came: [bo, cy])
  expect catch_ups(book, march(1)) == [
    CatchUp { topic: adding, ready: [ada, bo], waiting: [cy] },
    CatchUp { topic: counting, ready: [cy], waiting: [] },
  ]
}
