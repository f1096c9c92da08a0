import test_tabs { css, wait }
import ../playing { build, day_three, fasten, put_on_bench, resume, serve, set_sail }
import ../rules/samples { five_star_days, puzzle_named }

with test_tabs

test "a dinner plays by itself, and the gauges wait for its end" {
  tab = set_sail()
  tab.click("Lower it into the tank")
  expect tab.texts(css(".thought")) == ["No plan. Try pulling?"]
  expect tab.is_visible("Wrong guesses: 1 of the 7 that it will put up with")
  expect tab.is_visible("Spirits 50") and tab.count(css(".tank .undone")) == 0
  wait(6s)
  expect tab.texts(css(".steps span")) == [
    "Arm 1 tries pulling the box’s lid. No luck.",
    "Arm 2 tries sliding the box’s lid, and it works!",
    "Arm 3 pulls out the plug.",
    "Arm 4 takes the crab.",
  ]
  expect tab.texts(css(".steps small")) == ["guess", "guess", "plan", "plan"]
  expect tab.is_visible("Inkling is delighted") and tab.is_visible("Spirits 60")
  expect tab.count(css(".tank .undone")) == 2
}

test "a dinner can be paused, stepped through and watched again" {
  tab = set_sail()
  tab.click("Lower it into the tank")
  tab.click("Pause")
  wait(5s)
  expect tab.count(css(".steps li")) == 1
  tab.click("One step")
  expect tab.texts(css(".thought")) == ["Aha! Sliding!"]
  expect tab.count(css(".tank .undone")) == 1 and tab.count(css(".tank .is-box.undone")) == 1
  tab.click("One step")
  expect tab.count(css(".thought svg")) == 2
  tab.click("Skip to the end")
  tab.click("Watch again")
  wait(1500ms)
  expect tab.count(css(".steps li")) == 2
  wait(6s)
  expect tab.is_visible("Spirits 60")
}

test "the panel shows what each arm holds" {
  tab = set_sail()
  build(tab, ["screw jar"])
  tab.click("Lower it into the tank")
  while tab.count(css(".caught")) == 0 { tab.click("One step") }

  // It pulls and slides in vain, and then steadies, twists and takes.
  expect tab.texts(css(".arms li")) == [
    "1 is free", "2 is free", "3 holds the jar", "4 is free", "5 holds the crab", "6 is free",
    "7 is free", "8 is free",
  ]
  expect tab.texts(css(".arms .active")) == ["5 holds the crab"]
}

test "an impossible puzzle ends in a sulk" {
  tab = set_sail()
  fasten(tab, "Upper", 1, "Padlock")
  tab.type("The key is", "in vessel 1, the sliding box")
  tab.click("Lower it into the tank")
  tab.click("Skip to the end")
  expect tab.is_visible("Inkling is sulking") and tab.is_visible("Spirits 32")
  expect tab.has_text(css(".panel"), "The key was locked in")
}

test "a sulk's verdict says whether it ran out of patience or of arms, and has no tally" {
  (dinner, reason): (Str, Str) = each(
    ("flask+padlock", "Its patience ran out, though it will remember what didn’t work."),
    ("tube+clip+clip tube+clip+clip tube+clip", "No octopus has arms enough for that."),
  )

  tab = day_three()
  put_on_bench(tab, puzzle_named(dinner))
  serve(tab)
  expect tab.texts(css(".panel [role=status]"))[0].starts_with(reason)
  expect tab.has_text(css(".panel [role=status]"), "You hand over the crab")
  expect tab.is_visible("Spirits 38") and tab.count(css(".tally")) == 0
  if dinner == "flask+padlock" { expect tab.count(css(".steps .wrong_guess")) == 7 }
}

test "the commentary says when the key goes back for want of an arm" {
  tab = resume(7, five_star_days(9))
  put_on_bench(tab, puzzle_named("jar+clip+clip jar+clip+clip box+clip+padlock"))
  serve(tab)
  steps = tab.texts(css(".steps span"))
  expect steps.size == 14 and steps[2] == "Arm 3 holds the jar steady."
  expect steps[11] == "Arm 8 puts the key back, since no other arm is free."
  expect tab.is_visible("Inkling is delighted") and tab.is_visible("Spirits 94")
}

test "steadying a jar for a guess is a what-if, and is marked as a guess" {
  tab = day_three()
  build(tab, ["screw jar"])
  tab.click("Lower it into the tank")
  var thoughts = List<Text>()
  while tab.is_visible("One step") {
    thoughts += tab.texts(css(".thought"))
    tab.click("One step")
  }

  expect thoughts == [
    "No plan. Try sliding?", "No plan. Try pulling?", "No plan. Try unpicking?",
    "No plan. What if…", "Aha! Twisting!", "The plan",
  ]
  expect tab.texts(css(".steps small")) == ["guess", "guess", "guess", "guess", "guess", "plan"]
}

test "a bare crab can't be served" {
  tab = set_sail()
  build(tab, [])
  expect tab.is_disabled("Lower it into the tank") and tab.count(css(".caution")) == 0
}

test "a reload in the middle of dinner plays the same dinner again" {
  tab = set_sail()
  tab.click("Lower it into the tank")
  wait(2s)
  tab.reload()
  tab.click("Skip to the end")
  expect tab.is_visible("Spirits 60") and tab.is_visible("Day 1 of 12")
}

test "a flap springs back once the octopus lets go" {
  tab = set_sail()
  build(tab, ["flap tube"])
  tab.click("Lower it into the tank")
  while tab.count(css(".caught")) == 0 { tab.click("One step") }
  expect tab.count(css(".tank .undone")) == 1
  tab.click("One step")
  expect tab.count(css(".tank .undone")) == 0
}

test "the key is drawn in an arm once it's taken, and the padlock opens a step later" {
  tab = set_sail(dinners: ["box flask"])
  fasten(tab, "Upper", 1, "Padlock")
  tab.click("Lower it into the tank")
  expect tab.is_visible("Wrong guesses: 1 of the 8 that it will put up with")
  expect tab.attribute(css(".level div"), "style")?.contains("60%") == true
  expect tab.count(css(".puzzle .key")) == 1
  while not tab.has_text(css(".steps"), "picks up the key") { tab.click("One step") }
  expect tab.count(css(".puzzle .key")) == 0 and tab.count(css(".tank .key")) == 1
  expect tab.count(css(".tank .undone")) == 0
  tab.click("One step")
  expect tab.count(css(".tank .is-padlock.undone")) == 1
}

test "a key that's meant for the notebook doesn't turn out the lights" {
  tab = set_sail()
  tab.click("Lower it into the tank")
  tab.focus("Repertoire")
  wait(6s)
  tab.press("enter")
  expect tab.texts(css(".panel h2")) == ["Inkling is delighted"]
}

test "the end of a dinner leaves the focus on any control that's still there" {
  tab = set_sail()
  tab.click("Lower it into the tank")
  control = each("How to play", "New voyage", "Repertoire")
  tab.focus(control)
  wait(6s)
  expect tab.is_visible("Inkling is delighted") and tab.is_focused(control)
}

test "the end of a dinner hands the focus on from its own controls, each time that it's watched" {
  tab = set_sail()
  tab.click("Lower it into the tank")
  for control in ["Pause", "One step", "Skip to the end", "Steps so far"] {
    tab.focus("Repertoire")
    tab.focus(control)
    wait(6s)
    expect tab.is_focused(css("h2", text: "Inkling is delighted"))
    tab.click("Watch again")
  }

  wait(6s)
  expect tab.is_focused(css("h2", text: "Inkling is delighted"))
}
