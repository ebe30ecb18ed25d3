fn window_after(span: Duration, margin: Size, seconds: [Int]) -> Window {
  var window = Window.new(span, margin)
  for second in seconds { window.push(Reading { time: second * 1s, temperature: 100 }) }
  window
}

fn Window.seconds(self) -> List<Int> { @readings().map(reading => reading.time.seconds()) }

test "a window keeps just enough readings to last its span" {
  expect window_after(3s, 0, [0, 1, 2, 3, 4, 5]).seconds() == [2, 3, 4, 5]
  expect window_after(3s, 0, [0, 2, 4, 6]).seconds() == [2, 4, 6]
  expect window_after(3s, 0, [0, 1, 2, 9]).seconds() == [2, 9]
}

test "a window keeps its margin too, however far apart the readings are" {
  expect window_after(3s, 1, [0, 10, 20, 30, 40]).seconds() == [10, 20, 30, 40]
  expect window_after(3s, 1, [0, 10, 20, 30, 31, 40]).seconds() == [10, 20, 30, 31, 40]
}

test "a window is full once it has both its span and its margin" {
  expect not window_after(3s, 0, []).is_full()
  expect not window_after(3s, 0, [0, 1, 2]).is_full()
  expect not window_after(3s, 1, [0, 10]).is_full()
  expect not window_after(3s, 1, [0, 10, 12, 20]).is_full()
  expect window_after(3s, 0, [0, 3]).is_full()
  expect window_after(3s, 1, [0, 1, 4, 5]).is_full()
}

test "a window's memory doesn't grow with the roast" {
  expect window_after(3s, 0, List.filled_by(1000, i => i)).kept.size <= 8
}
