import runtime

test "a share is refused once the room is taken, and what's given back can be had again" {
  runtime.simulate_memory_shortage(true)
  var room = Room(), count = 0
  while room.resize(count, :usual) { count += 1 }

  expect count > 5 and not room.resize(0, :large) and room.resize(0, :usual)
  for connection in 1..5 {
    for _ in 0..2 { room.release(connection) }
  }

  expect room.resize(0, :large) and not room.resize(count, :usual)
  expect room.resize(0, :usual) and room.resize(count, :usual)
}
