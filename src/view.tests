// A Session runs the view with no terminal.

test "the screen shows the regulation and the keys" {
  var session = ui.Session.new((40, 10))
  frame = session.render((edit provider) => with ui.View = edit provider { show(["1. Dogs."]) })
  expect frame.text().contains("1. Dogs.") and frame.text().contains("quit")
}
