// One cookoff. What it shows depends on the stage, and on the person's part in it.
import ../../share/terms { Stage }
import ../../src/cookoffs
import ./cook_view { CookView }
import ./facts { Facts }
import ./layout { Shell }

view CookoffScreen(id: Text) at "/cookoffs/{id}" in Shell {
  live cookoff = await Server.cookoffs.overview(id)

  <title>{@cookoff.details.title}</title>
  <main class="flow">
    <div class="heading">
      <h1>{@cookoff.details.title}</h1>
      <Facts details={@cookoff.details} host={@cookoff.host}/>
    </div>
    <Stages current={@cookoff.stage}/>
    <CookView cookoff={@cookoff}/>
  </main>
}

view Stages(current: Stage) {
  <ol class="stages" aria-label="Stages">
    for stage in Stage.all {
      <li class.reached={Int(stage) <= Int(current)} aria-current={if stage == current { "step" }}>
        {stage.label}
      </li>
    }
  </ol>
}
