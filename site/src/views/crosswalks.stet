// The four crosswalks, drawn to one scale. They're also the tabs that choose which one is charted.
import widgets/tabs
import ../model/street { Signal }
import ../model/walkers { outcome, tenths_walked }
import ../proposal { Side, timing_of }
import ../viewing
import ../wording

const per_foot = 2.5
const curb = 5.0

pub view CrosswalkTabs(children: view()) {
  <tabs.Tabs
    id="crosswalks"
    class="crosswalks"
    aria-label="Crossing"
    items={Signal.all}
    selected={viewing.crossing}
    on.select={viewing.show_crossing(value)}
  >
    view label(signal) { <Crosswalk signal={signal}/> }
  </tabs.Tabs>
  <tabs.Panel id="crosswalks" class="panel">children()</tabs.Panel>
}

view Crosswalk(signal: Signal) {
  far = curb + F64(signal.width) * per_foot

  <span class="crosswalk" id="crosswalk-{signal.name}">
    <span>
      <strong>{signal.title}</strong>
      " {signal.width} ft"
    </span>
    <svg viewBox="0 0 192 30" aria-hidden="true">
      <path class="stripes" d="M{curb + 2.5},15H{far}"/>
      <path class="curbs" d="M{curb},0v30M{far},0v30"/>
      for side in Side.all {
        walked = tenths_walked(signal, proposal.speed, timing_of(side, signal).until_release())
        (x, y) = (curb + F64(walked) * per_foot / 10.0, 9 + 12 * Int(side))
        <g class={side.name}>
          <line x1={curb} x2={x} y1={y} y2={y}/>
          <circle class.stranded={x < far} cx={x} cy={y} r="3.5"/>
        </g>
      }
    </svg>
    <span class="margins">
      for side in Side.all {
        <span class="sr-only">" {side.title}: "</span>
        <b class={side.name}>{wording.margin(outcome(timing_of(side, signal), proposal.speed))}</b>
      }
    </span>
  </span>
}
