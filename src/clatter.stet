// How loud a change was from start to finish, in a space that doesn't grow with its length.

const bars: [Char; 9] = ['_', '▁', '▂', '▃', '▄', '▅', '▆', '▇', '█']
const max_bars = 60

// A bar is made of whole bins. With this many, a long change still uses nearly every bar.
const max_bins = 64 * max_bars

pub type Clatter {
  ticks: Int = 0,
  ticks_per_bin: Int = 1,
  bins: List<Int> = [],  // How many flaps fell in each. The last may not have all its ticks yet.
}
  claim @bins.size <= max_bins

pub fn Clatter.new() -> Clatter { Clatter {} }

// When the bins are full, each pair of them is merged into one.
pub fn Clatter.add_tick(edit self, flaps: Int) {
  if @ticks == @bins.size * @ticks_per_bin {
    if @bins.size == max_bins {
      @bins = List.filled_by(max_bins / 2, bin => @bins[2 * bin] + @bins[2 * bin + 1])
      @ticks_per_bin *= 2
    }

    @bins.push(0)
  }

  @bins[@bins.size - 1] += flaps
  @ticks += 1
}

// Draws a bar for each tick, or for each few of a long change. Only silence gets the lowest.
pub fn Clatter.draw(self, loudest: Int) -> Text {
  require @ticks > 0

  bins_per_bar = @bins.size.ceil_div(max_bars)
  ticks_per_bar = bins_per_bar * @ticks_per_bin
  var text = ""
  for bar, bins in @bins.chunks(bins_per_bar) {
    ticks = min(ticks_per_bar, @ticks - bar * ticks_per_bar)
    text.push_char(bars[((bars.size - 1) * bins.sum()).ceil_div(loudest * ticks)])
  }

  text
}
