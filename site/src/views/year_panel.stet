// The year's costs, when there are several seasons.
import ../rules/proposal { fits }
import ../rules/year
import ../state/saved

pub view YearPanel() {
  live bare = year.cost_without_battery(saved.plan)
  live own = year.cost(saved.plan, saved.plan.paintings())
  live misfits = saved.plan.seasons.filter(each => not fits(saved.timer, each.painting))

  <section class="panel year" aria-labelledby="year-title">
    <h2 id="year-title">"What the year costs"</h2>
    <dl>
      <div><dt>"No battery"</dt><dd class="year-cost">{saved.money(@bare)}</dd></div>
      <div><dt>"Your paintings"</dt><dd class="year-cost">{saved.money(@own)}</dd></div>
    </dl>
    for each in @misfits {
      <p class="year-misfit">"Your painting for {each.name} doesn’t fit your timer."</p>
    }
  </section>
}
