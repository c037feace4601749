test "a job is written and read as earlier builds have it" {
  saved = `{"cursor":{"next_position":3},"reason":"a pause","is_caught_up":true}`
  cursor = Cursor { next_position: 3, polled_at: none }
  poll = Poll { cursor, pause_notice: "a pause", is_caught_up: true }
  expect json.encode(poll) == saved and read_poll(saved) == poll
}
