import ./preview/sheet { Sheet }
import ./rules/samples

view Page() {
  <main><Sheet report={samples.quince_lane()}/></main>
}
