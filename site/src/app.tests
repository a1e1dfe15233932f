import test_tabs { css, open_tab }
import ./helpers { thread }

with test_tabs

test "the fullest tower fits a phone, a tablet and a laptop" {
  set_time_limit(120s)
  tab = open_tab("/?tower=12")
  tab.set_reduced_motion(true)
  thread(tab, "Violet Cocoa Iris Mint Sky Apricot Rose Pearl")
  for (width, height) in [(360, 740), (820, 1100), (1100, 700)] {
    tab.resize(width, height)
    expect not tab.overflows_horizontally(css("html"))
    expect not tab.overflows_horizontally(css(".threaded .tint-pearl .detail"))
    send = tab.bounding_box("Send Pip up")
    expect send.x + send.width <= F64(width) and send.y + send.height <= F64(height)
  }
}
