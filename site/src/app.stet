import widgets/tooltips
import ./map/chart { Chart }
import ./panel/journal { Journal }
import ./session

view Page() {
  <main class="desk light">
    <Chart game={session.current}/>
    <div class="notebook">
      <header><h1>"Teaching Cranes the Way"</h1></header>
      <Journal game={session.current}/>
    </div>
    <tooltips.Tooltips/>
  </main>
}
