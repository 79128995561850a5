import ./play
import ./scene { Scene }

view Page() {
  <main>
    <Scene/>
    match play.go.phase {
      :waiting => <button on.click={play.start()}>"Push, Grandpa!"</button>
      :home => <button on.click={play.again()}>"Again!"</button>
      else => <button on.click={play.bring_her_down()}>"Bring her down"</button>
    }
  </main>
}
