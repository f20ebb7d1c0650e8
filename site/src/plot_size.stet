// How large a day's plot is, on the screen or on paper, in the pixels that spread.stet works in.
import browser
import ./spread { Plot }

// Nothing can be measured while a page is being printed. The height has to match the 7rem that
// week_chart.css gives `.plot` there. The width fits on small paper, and on a larger sheet dots are
// only further apart.
pub const on_paper = Plot { width: 360, height: 112 }

// spread.stet keeps a count for each of a plot's pixels, so a side needs some limit. No window
// comes near this one.
const longest_side = 9999

pub helper plot_size() {
  var on_screen: Plot? = none
  var is_printing = false

  // This is none until it's first measured, which is before anything is painted.
  pub live plot: Plot? = if @is_printing { on_paper } else { @on_screen }

  pub fn follow(element: Element) {
    ResizeObserver(entries => @on_screen = size_of(entries[0].content_rect)).observe(element)
    window.on_beforeprint(_ => @is_printing = true)
    window.on_afterprint(_ => @is_printing = false)
  }
}

// A plot's size inside its borders. Dots grow with the text, so this is in sixteenths of a rem. A
// side is at least 1, since places are divided by it.
fn size_of(plot: DOMRectReadOnly) -> Plot {
  font_size = window.get_computed_style(document.document_element).font_size
  rem = font_size.strip_suffix("px")?.to_float() else panic("a computed size is in pixels")
  (width, height) = (plot.width * 16.0 / rem, plot.height * 16.0 / rem)
  Plot {
    width: width.floor().to_int_clamped(1, longest_side),
    height: height.floor().to_int_clamped(1, longest_side),
  }
}
