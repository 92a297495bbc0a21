fn span(start: Int, end: Int) -> Span { Span { start, end } }

fn dock(name: Str, max_pallets: Int, openings: List<Span>, booked: List<Span>) -> Diary {
  Diary { dock: name, max_pallets, openings, booked }
}

fn start_for(diary: Diary, ready: Int, minutes: Int) -> Int? {
  earliest([diary], Truck { ready, pallets: 1, minutes })?.span.start
}

test "a slot takes the first gap that's long enough, and doesn't run past closing time" {
  diary = dock("A", 9, [span(200, 300), span(10, 100)], [span(50, 70), span(10, 30)])
  expect start_for(diary, ready: 0, minutes: 20) == 30
  expect start_for(diary, ready: 31, minutes: 20) == 70
  expect start_for(diary, ready: 0, minutes: 30) == 70
  expect start_for(diary, ready: 0, minutes: 31) == 200
  expect start_for(diary, ready: 0, minutes: 101) is none
  expect start_for(diary, ready: 300, minutes: 1) is none
}

test "the first dock wins a tie, unless it's too small or another is free sooner" {
  diaries = [dock("small", 5, [span(0, 99)], [span(20, 40)]), dock("large", 9, [span(0, 99)], [])]
  expect earliest(diaries, Truck { ready: 0, pallets: 5, minutes: 9 })?.dock == "small"
  expect earliest(diaries, Truck { ready: 0, pallets: 6, minutes: 9 })?.dock == "large"
  expect earliest(diaries, Truck { ready: 30, pallets: 5, minutes: 9 })?.dock == "large"
  expect earliest(diaries, Truck { ready: 0, pallets: 10, minutes: 9 }) is none
  expect earliest([], Truck { ready: 0, pallets: 1, minutes: 9 }) is none
}
