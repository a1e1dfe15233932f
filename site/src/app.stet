import widgets/tooltips
import ./bench
import ./chart
import ./game
import ./scene/scene
import ./status

view Page() {
  <div class="game light">
    <header class="masthead"><h1>"Spiral Stair of Clouds"</h1></header>
    <main>
      <div class="brief">
        <h2>{game.level.title}</h2>
        <p>{game.level.advice}</p>
        <status.Conditions/>
      </div>
      <div class="stage"><scene.Scene/><status.Verdict/></div>
      <div class="panel plan"><chart.Chart/></div>
      <div class="panel workshop">
        <bench.Bench/>
        <bench.Tools><status.SendButton/></bench.Tools>
      </div>
    </main>
    <tooltips.Tooltips/>
  </div>
}
