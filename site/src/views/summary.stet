// The verdict at the top of the page, and the four figures behind it.
import ../model/plan { today }
import ../model/street { home_signal }
import ../model/walkers { crossings_made, longest_wait_at_home }
import ../proposal
import ../verdict { Verdict }
import ../wording

pub view Summary() {
  live verdict = Verdict(
    proposal.traffic_today, proposal.traffic, proposal.day, proposal.period, proposal.speed,
    proposal.preset,
  )

  <section id="summary" aria-label="Summary">
    <p class="kicker">
      <span class="proposal">"Your proposal"</span>
      ", against "
      <span class="today">"today’s timing"</span>
      ", {wording.during([proposal.period])}"
    </p>
    <h2 aria-live="polite">
      <span>"{@verdict.walkers} "</span>
      if @verdict.caveat is some(caveat) { <span class="caveat">"{caveat} "</span> }
      <span>{@verdict.drivers}</span>
    </h2>
    <p class="advice">{@verdict.advice}</p>
    if @verdict.why_longer is some(reason) { <p class="spare">{reason}</p> }
    <p class="warnings" aria-live="polite">{@verdict.warnings.join(" ")}</p>
    <p class="speed">
      "The slow walker’s speed is {wording.decimal(proposal.speed)} feet a second."
    </p>
    <dl>
      <Comparison
        label="Crossings where she beats traffic"
        before={crossings_made(today, proposal.speed)}
        after={crossings_made(proposal.plan, proposal.speed)}
        unit="of 4"
      />
      <Comparison
        label="Longest wait to walk at {home_signal.short}"
        before={longest_wait_at_home(today)}
        after={longest_wait_at_home(proposal.plan)}
        unit="s"
      />
      <Comparison
        label="Average driver’s {wording.wait_in(proposal.period)}, both ways"
        before={proposal.traffic_today.average_delay()}
        after={proposal.traffic.average_delay()}
        unit="s"
      />
      <Comparison
        label="Longest queue in six minutes"
        before={proposal.traffic_today.peak().cars}
        after={proposal.traffic.peak().cars}
        unit={if proposal.traffic.peak().cars == 1 { "car" } else { "cars" }}
      />
    </dl>
  </section>
}

view Comparison(label: Str, before: Int, after: Int, unit: Str) {
  <div>
    <dt>{label}</dt>
    <dd>
      <span class="today">"{before.with_commas()} " <small>"→ "</small></span>
      <span class="proposal">"{after.with_commas()} " <small>{unit}</small></span>
    </dd>
  </div>
}
