// A planner for a home battery's timer. rules/ has the arithmetic and its proofs, state/ has what
// the page remembers, and views/ draws it.
import icons { Icon }
import ./views/board { Board }

view Page() {
  <div class="page">
    <header>
      <span class="logo"><Icon name={icons.battery_charging}/></span>
      <hgroup>
        <h1>"Home Battery Hours"</h1>
        <p>
          "Paint your battery’s week, see what it costs, and find a cheaper way to set the timer."
        </p>
      </hgroup>
    </header>
    <main>
      <section class="panel" aria-label="The week">
        <Board/>
      </section>
    </main>
  </div>
}
