// A tab in a window of a known size, so that a test can ask what can be seen without scrolling.
import test_tabs { BrowserTab, css, open_blank_tab }

pub data Screen { tab: BrowserTab, width: Int, height: Int }

// Gives the tab's window this width and height.
pub fn resize(tab: BrowserTab, size: (Int, Int)) -> Screen {
  (width, height) = size
  tab.resize(width, height)
  Screen { tab, width, height }
}

pub fn open_touch_screen(size: (Int, Int) = (1280, 800), address: Str = "/") -> Screen {
  tab = open_blank_tab()
  tab.add_touch_screen()
  screen = resize(tab, size)
  tab.visit(address)
  screen
}

// Whether all of each match is in the window, to the nearest pixel.
pub fn Screen.shows(self, selector: Str) -> Bool {
  @tab.bounding_boxes(css(selector)).all(box => {
    box.x > -1.0
      and box.x + box.width < F64(@width) + 1.0
      and box.y > -1.0
      and box.y + box.height < F64(@height) + 1.0
  })
}
