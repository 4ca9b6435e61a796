// Whether the page has been pinched larger, which no style can tell by itself.
import browser

pub var is_zoomed = false

task follow_zoom {
  // It only matters to fingers, and measuring it would move every page test to Chromium.
  if not Window.matches_media("(any-pointer: coarse)") { await Window.wait_for(["touchstart"]) }
  viewport = window.visual_viewport else return
  loop {
    // The page's width is rounded to a whole pixel.
    @is_zoomed = viewport.width < F64(document.document_element.client_width) - 1.0
    _ = await viewport.next_resize()
  }
}
