// A Session runs the view with no terminal.
import ./samples { cove }

// Returns the text on the screen after these keys are typed.
fn screen_after(keys: Str) -> Text {
  var app = App.new(cove()), session = ui.Session.new((80, 24))
  session.send_keys(keys, uses_alt: false)
  frame = session.render((edit provider) => with ui.View = edit provider { show(edit app) })
  frame.text()
}

test "the map is shown" {
  expect screen_after("").contains("Cove") and screen_after("").contains("****")
}

test "g and s go through the groups' grounds and the months" {
  expect screen_after("gss").contains("February: grounds of Netters")
  expect screen_after("gss").contains("oooo") and not screen_after("gssss").contains("oooo")
  expect screen_after("ggg" + "s".repeat(13)) == screen_after("")
}
