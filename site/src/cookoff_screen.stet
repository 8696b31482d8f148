// One cookoff. What it shows depends on the stage, and on the person's part in it.
import widgets/tabs
import ../../share/terms { Stage }
import ../../src/cookoffs { Overview }
import ../../src/results
import ../../src/rounds { Progress }
import ../../src/tasting { Sheet, TastingList }
import ./cook_view { CookView }
import ./facts { Facts }
import ./host_view { HostView }
import ./layout { Shell }
import ./results_view { ResultsView }

view CookoffScreen(id: Text) at "/cookoffs/{id}" in Shell {
  live cookoff = await Server.cookoffs.overview(id)
  live sheet = await Server.tasting.sheet(id)
  live progress = await Server.rounds.progress(id)
  live results = await Server.results.get(id)

  <title>{@cookoff.details.title}</title>
  <main class="flow">
    <div class="heading">
      <h1>{@cookoff.details.title}</h1>
      <Facts details={@cookoff.details} host={@cookoff.host}/>
    </div>
    <Stages current={@cookoff.stage}/>
    if @sheet?.list is some(list) { <NewNumbers list={list}/> }
    if @results is some(results) {
      <ResultsView results={results}/>
    } else {
      match @cookoff.part {
        :cook => <CookView cookoff={@cookoff} sheet={@sheet} progress={@progress}/>
        :host => <HostView cookoff={@cookoff} progress={@progress}/>
        :cooking_host => <BothViews cookoff={@cookoff} sheet={@sheet} progress={@progress}/>
      }
    }
  </main>
}

// Only a reopen leads to a second draw. This is above a cooking host's tabs, so that both show it.
view NewNumbers(list: TastingList) {
  if list.draw > 1 and list.group.stage == :first_round and list.ballot is none {
    <div class="alert warning" role="status">
      <p>
        <strong>"The pots have new numbers."</strong>
        " Replace any old label on your pot with its new number. Earlier ballots don't count, so hand one in under the new numbers."
      </p>
    </div>
  }
}

table Job | label: Str {
  hosting | "Hosting"
  cooking | "Cooking and judging"
}

view BothViews(cookoff: Overview, sheet: Sheet?, progress: Progress) {
  var job = Job.hosting
  live owes_ballot = sheet?.list is some(list) and list.ballot is none

  <tabs.Tabs
    id="job"
    aria-label="Your two jobs"
    items={Job.all}
    selected={@job}
    on.select={@job = value}
  >
    view label(choice) {
      {choice.label}
      if choice == :cooking and @owes_ballot { <span class="badge primary">"To do"</span> }
    }
  </tabs.Tabs>
  <tabs.Panel id="job">
    match @job {
      :hosting => <HostView cookoff={cookoff} progress={progress}/>
      :cooking => <CookView cookoff={cookoff} sheet={sheet} progress={progress}/>
    }
  </tabs.Panel>
}

view Stages(current: Stage) {
  <ol class="stages" aria-label="Stages">
    for stage in Stage.all {
      <li class.reached={Int(stage) <= Int(current)} aria-current={if stage == current { "step" }}>
        {stage.label}
      </li>
    }
  </ol>
}
