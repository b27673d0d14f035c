// Divides priorities into bands, which are numbered from the lowest up.
import ./jobs { Priority }

// Each cut is the lowest priority of a band, and band 0 has those below the first.
pub type Bands { pub readonly cuts: List<Priority> }
  claim is_ascending(@cuts)

spec fn is_ascending(cuts: [Priority]) -> Bool {
  every later in 0..cuts.size {
    every earlier in 0..later { cuts[earlier] < cuts[later] }
  }
}

pub spec fn Bands.holds(self, band: Int, priority: Priority) -> Bool {
  0 <= band <= @cuts.size
    and (band == 0 or @cuts[band - 1] <= priority)
    and (band == @cuts.size or priority < @cuts[band])
}

// One band that holds every priority.
pub fn Bands.undivided() -> Bands { Bands { cuts: [] } }

pub Bands is Shown {
  fn text(self) -> Text { @cuts.map(cut => "{cut}").join(",") }
}

pub Bands is FromText {
  misfit = "must be priorities in strictly ascending order, such as 50,90"

  fn read(text: Str) -> Bands? {
    var cuts = List<Priority>()
    for word in text.split(',') {
      cut = try i32.of(try word.to_int())
      if cuts.last() is some(last) and last >= cut { return none }
      cuts.push(cut)
    }

    Bands { cuts }
  }
}

pub fn Bands.count(self) -> Size { @cuts.size + 1 }

pub fn Bands.band_of(self, priority: Priority) -> Size {
  // Every priority is in just one band, and this is it.
  claim @holds(result, priority)
  claim every band in 0..=@cuts.size { @holds(band, priority) == (band == result) }

  @cuts.partition_point(cut => cut <= priority)
}

pub fn Bands.label(self, band: Size) -> Text {
  require band <= @cuts.size and not @cuts.is_empty()

  if band == 0 { return "<{@cuts[0]}" }
  if band == @cuts.size { return ">={@cuts[band - 1]}" }
  "{@cuts[band - 1]}..{@cuts[band] - 1}"
}
