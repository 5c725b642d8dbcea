import browser
import icons { Icon }
import widgets/shortcuts
import widgets/toasts
import widgets/tooltips
import ./proposal
import ./views/avenue { Avenue }
import ./views/car_chart { CarChart }
import ./views/controls { Controls }
import ./views/day_table { DayTable }
import ./views/footnote { Footnote }
import ./views/queue_chart { QueueChart }
import ./views/summary { Summary }
import ./views/timing_sheet { TimingSheet }
import ./views/walker_chart { WalkerChart }

type Command = undo | redo

live commands = [
  shortcuts.Command { id: Command.undo, label: "Undo", keys: "mod+z" },
  shortcuts.Command { id: Command.redo, label: "Redo", keys: "mod+shift+z" },
]

view Page() {
  var listener = shortcuts.Listener()

  fn press(key: KeyEvent) {
    command = @listener.press(key, @commands) else return
    match command {
      :undo => proposal.step_back()
      :redo => proposal.step_forward()
    }
  }

  <main class="light" on.keydown={press(event)}>
    <Masthead/>
    <Controls/>
    <article>
      <Summary/>
      <Avenue/>
      <WalkerChart/>
      <CarChart/>
      <QueueChart/>
      <DayTable/>
      <TimingSheet/>
      <Footnote/>
    </article>
    <toasts.ToastList/>
    <tooltips.Tooltips/>
  </main>
}

view Masthead() {
  <header>
    <h1>"Time to Cross"</h1>
    <div class="standfirst">
      <p>
        "Residents of the Larkfield retirement home say the light on Linden Avenue changes before "
        "they reach the far curb. Retime its four signals to see what fixing that would cost."
      </p>
      <div class="sharing">
        <button class="small ghost" on.click={copy_link()}>
          <Icon name={icons.link}/>"Copy link"
        </button>
        <button class="small ghost" on.click={Window.print()}>
          <Icon name={icons.printer}/>"Print"
        </button>
      </div>
    </div>
  </header>
}

action copy_link() {
  skip if running

  address = "{window.origin}{window.location.pathname}?plan={proposal.link_text}"
  if await Clipboard.write(address) {
    toasts.show("Copied a link to this proposal.")
  } else {
    toasts.show("This browser wouldn’t copy it. Copy the page’s address instead.", kind: :warning)
  }
}
