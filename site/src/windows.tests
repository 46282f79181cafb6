// The sizes of window that the page tests try, and whether something is inside one.
import test_tabs { BoundingBox, BrowserTab, css }

// These lie on both sides of each break in the scene's layout, which style.css lists. The smallest
// window is a laptop's at 400% zoom.
pub const scene_widths: List<Int> = [320, 540, 550, 800, 810]
pub const scene_heights: List<Int> = [180, 330, 540, 550]

// The box may stick out by `slack` pixels.
pub fn is_in_window(box: BoundingBox, width: Int, height: Int, slack: F64 = 0.0) -> Bool {
  box.x >= -slack
    and box.y >= -slack
    and box.x + box.width <= F64(width) + slack
    and box.y + box.height <= F64(height) + slack
}

// Whether all of the seeds are inside a window of this size.
pub fn is_head_in_view(tab: BrowserTab, width: Int, height: Int) -> Bool {
  is_in_window(tab.bounding_box(css(".disk")), width, height)
}
