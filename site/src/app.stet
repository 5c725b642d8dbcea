import widgets/toasts
import ./views/avenue { Avenue }
import ./views/car_chart { CarChart }
import ./views/controls { Controls }
import ./views/queue_chart { QueueChart }
import ./views/summary { Summary }
import ./views/walker_chart { WalkerChart }

view Page() {
  <main class="light">
    <header>
      <h1>"Time to Cross"</h1>
      <p>
        "Residents of the Larkfield retirement home say the light on Linden Avenue changes before "
        "they reach the far curb. Retime the street’s four signals to see what fixing that would cost."
      </p>
    </header>
    <Controls/>
    <article>
      <Summary/>
      <Avenue/>
      <WalkerChart/>
      <CarChart/>
      <QueueChart/>
    </article>
    <toasts.ToastList/>
  </main>
}
