import ./play
import ./valley_view { ValleyView }

view Page() {
  <main>
    <ValleyView/>
    <button on.click={play.call_herd()}>"Call the herd"</button>
  </main>
}
