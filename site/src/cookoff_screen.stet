// One cookoff. What it shows depends on the stage, and on the person's part in it.
import widgets/tabs
import ../../share/terms { Stage }
import ../../src/cookoffs { Overview }
import ../../src/tasting { Sheet }
import ./cook_view { CookView }
import ./facts { Facts }
import ./host_view { HostView }
import ./layout { Shell }

view CookoffScreen(id: Text) at "/cookoffs/{id}" in Shell {
  live cookoff = await Server.cookoffs.overview(id)
  live sheet = await Server.tasting.sheet(id)

  <title>{@cookoff.details.title}</title>
  <main class="flow">
    <div class="heading">
      <h1>{@cookoff.details.title}</h1>
      <Facts details={@cookoff.details} host={@cookoff.host}/>
    </div>
    <Stages current={@cookoff.stage}/>
    match @cookoff.part {
      :cook => <CookView cookoff={@cookoff} sheet={@sheet}/>
      :host => <HostView cookoff={@cookoff}/>
      :cooking_host => <BothViews cookoff={@cookoff} sheet={@sheet}/>
    }
  </main>
}

table Job | label: Str {
  hosting | "Hosting"
  cooking | "Cooking and judging"
}

view BothViews(cookoff: Overview, sheet: Sheet?) {
  var job = Job.hosting

  <tabs.Tabs
    id="job"
    aria-label="Your two jobs"
    items={Job.all}
    selected={@job}
    on.select={@job = value}
  >
    view label(choice) { {choice.label} }
  </tabs.Tabs>
  <tabs.Panel id="job">
    match @job {
      :hosting => <HostView cookoff={cookoff}/>
      :cooking => <CookView cookoff={cookoff} sheet={sheet}/>
    }
  </tabs.Panel>
}

view Stages(current: Stage) {
  <ol class="stages" aria-label="Stages">
    for stage in Stage.all {
      <li class.reached={Int(stage) <= Int(current)} aria-current={if stage == current { "step" }}>
        {stage.label}
      </li>
    }
  </ol>
}
