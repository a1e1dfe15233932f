import widgets/tooltips
import ./bench
import ./chart
import ./chimes { SoundSwitch }
import ./game/game
import ./help { Help }
import ./notice
import ./scene/scene
import ./scene/viewpoint
import ./sky { Sky }
import ./status
import ./tower_links { TowerLinks, WorkshopLink }
import ./workshop

view Page() {
  <div
    class="game light"
    on.keydown={
      notice.tell(:input(:key))
      help.press(event)
    }
    on.mousedown={notice.follow_press(event.click_count)}
  >
    <Sky/>
    <header class="masthead">
      <h1>"Spiral Stair of Clouds"</h1>
      <div class="places"><TowerLinks/><WorkshopLink/></div>
      <SoundSwitch/>
      <Help/>
    </header>
    <main>
      <div class="brief">
        <status.Introduction/>
        <status.Conditions/>
      </div>
      <div class="pictures" style.--advice-height="{status.advice_height}px">
        <div class="stage"><scene.Scene/></div>
        <viewpoint.TurnButtons/>
        <notice.Notice/>
        <div class="panel plan"><chart.Chart/></div>
      </div>
      <div class="panel workbench">
        if game.draft is some(made) {
          <workshop.Desk made={made}/>
        } else {
          <bench.Bench key={game.id}/>
        }
        <bench.Tools>
          view above() {
            if game.draft is some(made) { <workshop.WaysUp made={made}/> }
          }
          <status.SendButton/>
        </bench.Tools>
      </div>
    </main>
    <tooltips.Tooltips/>
  </div>
}
