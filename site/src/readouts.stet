// The figures that the page shows about the lace.
import icons { Icon }
import locale
import ./lace { Lace }
import ./lacemaker { Lacemaker }
import ./piece { Label, Share }
import ./rules/bobbin { Bobbin, Yarn }
import ./rules/measure { is_rounded, millimeter, millimeters_used }

pub data Tally { bobbins: Int, pins: Int, meters_laid: Int }

pub fn Tally.of(maker: Lacemaker) -> Tally {
  Tally {
    bobbins: maker.bobbins_at_work(),
    pins: maker.lace.pins_worked,
    meters_laid: maker.lace.thread_laid / (1000 * millimeter),
  }
}

pub view Heading(tally: Tally?, is_framing: Bool) {
  <header class="heading plate">
    <h1>"A Thousand Bobbins"</h1>
    if tally is some(counts) {
      <ul class="tally">
        <li>"{counts.bobbins.with_commas()} at work"</li>
        <li>"{counts.pins.with_commas()} pins"</li>
        <li>"{counts.meters_laid.with_commas()} m laid"</li>
      </ul>
      <p>
        if is_framing {
          "Frame a piece of the lace to keep it."
        } else {
          "Touch the lace to follow one thread."
        }
      </p>
    }
  </header>
}

// Where one bobbin's thread has gone, in millimeters.
pub data Account {
  number: Int,
  yarn: Yarn,
  wound: Int,
  left: Int,
  laid: Int,
  cut_off: Int,
  starts_on_roller: Bool,
}

// The running totals are rounded, and not the parts, so that the parts still add up.
pub fn Account.of(bobbin: Bobbin, lace: Lace) -> Account {
  claim result.wound == result.left + result.laid + result.cut_off
  claim is_rounded(result.wound, bobbin.wound) and is_rounded(result.left, bobbin.left)
  claim is_rounded(result.laid, bobbin.laid) and is_rounded(result.cut_off, bobbin.cut_off)
  claim result.number == bobbin.thread + 1 and result.yarn == bobbin.yarn

  // The card offers a snip until it shows nothing left.
  claim (result.left == 0) == (bobbin.cut_off > 0)

  // The roller has left 0, where it began, and has passed the place where the thread was hung in.
  claim result.starts_on_roller == (lace.top > max(0, bobbin.hung_at.y))

  wound = millimeters_used(bobbin.wound, bobbin.wound)
  laid = millimeters_used(bobbin.laid, bobbin.wound)
  gone = millimeters_used(bobbin.laid + bobbin.cut_off, bobbin.wound)
  Account {
    number: bobbin.thread + 1,
    yarn: bobbin.yarn,
    wound,
    left: wound - gone,
    laid,
    cut_off: gone - laid,
    starts_on_roller: lace.has_wound(bobbin.hung_at),
  }
}

pub view ThreadCard(account: Account, on.snip, on.close) {
  <section class="thread plate" aria-label="The lit thread">
    <BobbinName yarn={account.yarn} number={account.number}/>
    <dl>
      <div><dt>"Wound"</dt><dd>"{account.wound} mm"</dd></div>
      <div><dt>"Left"</dt><dd>"{account.left}"</dd></div>
      <div><dt>"Laid"</dt><dd>"{account.laid}"</dd></div>
      <div><dt>"Cut off"</dt><dd>"{account.cut_off}"</dd></div>
    </dl>
    if account.starts_on_roller { <p>"Its start is wound on the roller."</p> }
    <div class="row">
      <button class="small" disabled={account.left == 0} on.click={on.snip()}>
        <Icon name={icons.scissors}/>"Snip this thread"
      </button>
      <button class="small ghost end" on.click={on.close()}>"Let go"</button>
    </div>
  </section>
}

pub view ShareCard(share: Share, on.close) {
  <section class="thread share plate" aria-label="The lit thread">
    <BobbinName yarn={share.yarn} number={share.number}/>
    <dl>
      <div><dt>"Wound"</dt><dd>"{share.wound} mm"</dd></div>
      <div><dt>"Left"</dt><dd>"{share.left}"</dd></div>
      <div><dt>"Here"</dt><dd>"{share.here}"</dd></div>
      <div><dt>"Elsewhere"</dt><dd>"{share.elsewhere}"</dd></div>
      <div><dt>"Cut off"</dt><dd>"{share.cut_off}"</dd></div>
    </dl>
    <div class="row"><button class="small ghost end" on.click={on.close()}>"Let go"</button></div>
  </section>
}

view BobbinName(yarn: Yarn, number: Int) {
  <h2><span class="swatch {yarn.name}"></span>"{yarn.label}, bobbin {number}"</h2>
}

pub view LabelText(label: Label) {
  <div class="piece-label">
    <h3>"{label.frame.size_text()} " <small>{locale.date(label.date)}</small></h3>
    <p>
      "{label.pins.with_noun("pin", "pins")}, {label.threads.with_noun("thread", "threads")}, "
      "{label.millimeters.with_commas()} mm of thread"
    </p>
  </div>
}
