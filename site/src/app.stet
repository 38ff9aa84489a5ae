import widgets/toasts
import widgets/tooltips
import ./guide { FirstSteps }
import ./herd_list { HerdList }
import ./keys
import ./menu { Menu }
import ./play
import ./season_panel { SeasonPanel }
import ./toolbar { Toolbar }
import ./valley_view { ValleyView }

view Page() {
  <div class="page dark" on.keydown={keys.press_on_page(event)}>
    <header>
      <h1>"Groves for Long Necks"</h1>
      <p class="muted">"A sauropod would much rather move its neck than its feet."</p>
      <Menu/>
    </header>
    if play.is_save_unreadable {
      <p class="alert warning lost-save" role="alert">
        "Your saved game couldn't be read, so you're starting again in the first valley."
      </p>
    }
    <main>
      <div class="table-top">
        <ValleyView/>
        <Toolbar/>
      </div>
      <aside>
        <SeasonPanel/>
        <HerdList/>
        if play.game.journal.is_empty() and play.phase is :planting { <FirstSteps/> }
      </aside>
    </main>
    <toasts.ToastList/>
    <tooltips.Tooltips/>
  </div>
}
