// The figures that the page shows about the lace.
import ./lacemaker { Lacemaker }
import ./rules/measure { millimeter }

pub data Tally { bobbins: Int, pins: Int, meters_laid: Int }

pub fn Tally.of(maker: Lacemaker) -> Tally {
  Tally {
    bobbins: maker.bobbins_at_work(),
    pins: maker.lace.pin_count,
    meters_laid: maker.lace.thread_laid / (1000 * millimeter),
  }
}

pub view Heading(tally: Tally?) {
  <header class="heading plate">
    <h1>"A Thousand Bobbins"</h1>
    if tally is some(counts) {
      <ul class="tally">
        <li>"{counts.bobbins.with_commas()} at work"</li>
        <li>"{counts.pins.with_commas()} pins"</li>
        <li>"{counts.meters_laid.with_commas()} m laid"</li>
      </ul>
    }
  </header>
}
