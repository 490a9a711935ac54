// These keep a supposition across reloads and tabs, as tabs.tests does for the ink.
import test_tabs { open_blank_tab, open_tab }
import ./old_saves { before_opposites }
import ./page_helpers {
  at, count_marks, endings, expect_boat_and_opposite, guesses, saved_now, showing, storage_key,
  strand_a_boat, strand_a_second_boat,
}

with test_tabs

test "a supposition outlasts a visit and a reload, and another tab can drop it" {
  tab = open_tab("/?night=mist-1")
  strand_a_boat(tab)
  tab.click("Mist, night 1")
  tab.click("Haze, night 1, not begun")
  expect endings(tab) == []
  tab.click("Haze, night 1")
  tab.click("Mist, night 1, begun")
  tab.reload()
  other = open_tab("/?night=mist-1")
  for shown in [tab, other] {
    expect count_marks(shown) == (0, 5) and guesses(shown) == ["A boat on E5 at 1 am"]
    expect endings(shown) == ["Drop it", "Ink the opposite"]
  }

  other.click("Drop it")
  expect count_marks(tab) == (0, 0) and endings(tab) == []
}

test "the tab that began a supposition leaves it when another ends it, and can't undo that" {
  (tab, other) = (open_tab("/?night=mist-1"), open_tab("/?night=mist-1"))
  strand_a_boat(tab)
  (ending, inked) = each(("Drop it", 0), ("Ink the opposite", 1))
  other.click(ending)
  expect count_marks(tab) == (inked, 0) and endings(tab) == [] and tab.is_disabled("Undo")
}

test "a supposition with no marks saves nothing, and stays with its tab and its night" {
  tab = open_blank_tab()
  tab.store(:local, storage_key, "torn")
  tab.visit("/")
  for pressed in ["p", "h", "d", "ctrl+z"] { tab.press(pressed) }
  expect endings(tab) == ["Drop it"] and endings(open_tab("/")) == []
  expect saved_now(tab) == "torn"
  tab.click("Haze, night 1")
  tab.click("Haze, night 2, not begun")
  expect endings(tab) == []
}

test "another tab's ink drops a supposition, but its marks on another night don't" {
  (tab, other) = (open_tab("/"), open_tab("/?night=haze-2"))
  tab.press("p")
  other.press_in(at(0, "D2"), "x")
  expect endings(tab) == ["Drop it"] and tab.is_enabled("Undo")
  other.visit("/?night=haze-1")
  other.press_in(at(0, "F4"), "x")
  expect endings(tab) == [] and count_marks(tab) == (1, 0)
}

test "a guess that only a wrong mark refuted isn't inked once another tab has rubbed that out" {
  tab = open_tab("/")
  tab.press_in(at(0, "F4"), "x")
  right_ink = saved_now(tab)
  tab.press_in(at(0, "E4"), "b")
  tab.press("p")
  tab.press_in(at(0, "E3"), "b")
  expect endings(tab) == ["Drop it", "Ink the opposite"]

  tab.store(:local, storage_key, right_ink, is_heard: false)
  tab.click("Ink the opposite")
  expect saved_now(tab) == right_ink and count_marks(tab) == (1, 0)
  expect endings(tab) == [] and tab.is_disabled("Undo")
}

test "a drag in pencil doesn't go on in ink when it finds its supposition dropped" {
  tab = open_tab("/")
  tab.press_in(at(0, "F4"), "x")
  other_ink = saved_now(tab)
  for pressed in ["x", "p"] { tab.press(pressed) }
  tab.store(:local, storage_key, other_ink, is_heard: false)
  tab.hover(at(5, "A4"))
  tab.pointer_down()
  for name in ["B4", "C4", "D4"] { tab.hover(at(5, name)) }
  tab.pointer_up()
  expect saved_now(tab) == other_ink and count_marks(tab) == (1, 0) and endings(tab) == []
}

test "two tabs that pencil without hearing of each other both keep their guesses" {
  tab = open_tab("/?night=mist-1")
  tab.press("p")
  for (hour, name) in [(0, "C3"), (2, "E5")] { tab.press_in(at(hour, name), "b") }
  two_guesses = saved_now(tab)
  tab.press("ctrl+z")
  tab.store(:local, storage_key, two_guesses, is_heard: false)
  tab.press_in(at(5, "A4"), "x")
  expect guesses(tab) == ["A boat on C3 at 11 pm", "A boat on E5 at 1 am", "A cross on A4 at 4 am"]
  expect tab.is_disabled("Undo")
}

test "an opposite outlasts a reload, shows in another tab, and is inked with the rest" {
  tab = strand_a_second_boat()
  expect saved_now(tab) == before_opposites
  tab.click("Pencil the opposite")
  tab.reload()
  other = open_tab("/?night=mist-1")
  for shown in [tab, other] { expect_boat_and_opposite(shown) }

  tab.click("Ink it")
  for shown in [tab, other] {
    expect count_marks(shown) == (2, 0) and endings(shown) == []
    expect showing(shown, 0, "boat") == "C3" and showing(shown, 2, "cross") == "E5"
  }
}

test "Pencil the opposite does as it said, though another tab has guessed again or pressed it" {
  tab = strand_a_second_boat()
  tab.press_in(at(5, "A4"), each("x", "o"))
  unheard = saved_now(tab)
  tab.press("ctrl+z")
  tab.store(:local, storage_key, unheard, is_heard: false)
  tab.click("Pencil the opposite")
  expect_boat_and_opposite(tab)
}

test "no opposite is pencilled once another tab has taken away the ink or the guess behind it" {
  tab = open_tab("/")
  tab.press_in(at(5, "A4"), "x")
  unheard = saved_now(tab)

  // The buoy at E3–F4 counted one boat.
  if each(true, false) {
    tab.press_in(at(0, "E3"), "b")
    tab.press("p")
    tab.press_in(at(0, "E1"), "b")
  } else {
    tab.press("p")
    tab.press_in(at(0, "E3"), "b")
  }

  tab.press_in(at(0, "F4"), "b")
  tab.store(:local, storage_key, unheard, is_heard: false)
  tab.click("Pencil the opposite")
  expect count_marks(tab) == (1, 0) and showing(tab, 5, "cross") == "A4"
}
