import ./examples
import ./grid { ChartGrid }

var design = examples.hearts()

view Page() {
  <div
    class="app"
    style.--main-yarn={@design.main.color}
    style.--contrast-yarn={@design.contrast.color}
  >
    <h1>"Tiny Hat Stitch Chart"</h1>
    <ChartGrid chart={@design.chart}/>
  </div>
}
