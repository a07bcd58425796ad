// The figures that the page shows about the lace.
import icons { Icon }
import locale
import ./account { Account }
import ./lacemaker { Lacemaker }
import ./piece { Label }
import ./rules/measure { millimeter }

pub data Tally { bobbins: Int, pins: Int, meters_laid: Int }

pub fn Tally.of(maker: Lacemaker) -> Tally {
  Tally {
    bobbins: maker.bobbins_at_work(),
    pins: maker.lace.pins_worked,
    meters_laid: maker.lace.thread_laid / (1000 * millimeter),
  }
}

pub view Heading(tally: Tally?, is_framing: Bool) {
  <header class="heading plate">
    <h1>"A Thousand Bobbins"</h1>
    if tally is some(counts) {
      <ul class="tally">
        <li>"{counts.bobbins.with_commas()} at work"</li>
        <li>"{counts.pins.with_commas()} pins"</li>
        <li>"{counts.meters_laid.with_commas()} m laid"</li>
      </ul>
      <p>
        if is_framing {
          "Frame a piece of the lace to keep it."
        } else {
          "Touch the lace to follow one thread."
        }
      </p>
    }
  </header>
}

pub view CurtainCard(account: Account, starts_on_roller: Bool, on.snip, on.close) {
  <Card
    account={account}
    laid={[("Laid", account.laid())]}
    starts_on_roller={starts_on_roller}
    on.close={on.close()}
  >
    <button class="small" disabled={account.left == 0} on.click={on.snip()}>
      <Icon name={icons.scissors}/>"Snip this thread"
    </button>
  </Card>
}

pub view PieceCard(account: Account, on.close) {
  <Card
    class="in-piece"
    account={account}
    laid={[("Here", account.here), ("Elsewhere", account.elsewhere)]}
    on.close={on.close()}
  />
}

// `laid` has the figures for what the bobbin has laid, and `children` has any more buttons.
view Card(
  account: Account,
  laid: [(Str, Int)],
  starts_on_roller: Bool = false,
  children: view(),
  on.close,
  ...section,
) {
  <section class="thread plate" aria-label="The lit thread" ...>
    <h2>
      <span class="swatch {account.yarn.name}"></span>
      "{account.yarn.label}, bobbin {account.number}"
    </h2>
    <dl>
      <div><dt>"Wound"</dt><dd>"{account.wound} mm"</dd></div>
      <div><dt>"Left"</dt><dd>"{account.left}"</dd></div>
      for (label, length) in laid key label {
        <div><dt>{label}</dt><dd>"{length}"</dd></div>
      }
      <div><dt>"Cut off"</dt><dd>"{account.cut_off}"</dd></div>
    </dl>
    if starts_on_roller { <p>"Its start is wound on the roller."</p> }
    <div class="row">
      children()
      <button class="small ghost end" on.click={on.close()}>"Let go"</button>
    </div>
  </section>
}

pub view LabelText(label: Label) {
  <div class="piece-label">
    <h3>"{label.frame.size_text()} " <small>{locale.date(label.date)}</small></h3>
    <p>
      "{label.pins.with_noun("pin", "pins")}, {label.threads.with_noun("thread", "threads")}, "
      "{label.millimeters.with_commas()} mm of thread"
    </p>
  </div>
}
