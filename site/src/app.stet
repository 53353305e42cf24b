// A page for turning a lab test's smooth reference limits into a few fixed age bands.
import icons { Icon }
import ./chart/chart { Chart }
import ./desk

view Page() {
  <div class="app">
    <header class="top-bar">
      <span class="title"><Icon name={icons.chart_spline}/>"Reference Range Age Bands"</span>
    </header>
    <main>
      <div class="bench">
        <section class="panel stage">
          <h1>{desk.study.settings.name} " " <small>{desk.study.settings.unit}</small></h1>
          <Chart/>
        </section>
      </div>
    </main>
  </div>
}
