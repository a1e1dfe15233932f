import test_tabs { open_tab }

test "five notes make an octave, below the lowest pitch too" {
  expect [pitch(-5), pitch(0), pitch(5)] == [98.0, 196.0, 392.0]
}

test "the sound stays off once it's been turned off" with test_tabs {
  tab = open_tab("/")
  expect tab.attribute("Sound", "aria-pressed") == "true"
  tab.click("Sound")
  tab.reload()
  expect tab.attribute("Sound", "aria-pressed") == "false"
}
