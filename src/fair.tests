// The cookoff that the scenes are played in. Hal hosts it.
import calls { ExportCall, Seen }
import json { Json }
import test_tabs { BrowserTab }
import server/scenarios { Reply, TestClient }
import ../share/details { Details }
import ../share/dish { Dish }
import ../share/terms { Group, Phase, Stage }
import ./account { joined }
import ./cookoffs
import ./entries
import ./lineup
import ./loaded_dice { ChosenSeed }
import ./rounds
import ./scratches
import ./tasting

// ## The field

pub const names: List<Text> = ["Ann", "Bo", "Cy", "Di", "Ed", "Flo", "Gus", "Ida"]

// `cooks` goes by name, in the order that they entered.
pub data Fair { id: Text, code: Text, host: TestClient, cooks: Map<Text, TestClient> = Map() }

// The cooks enter in the order of `names`, so Ann, Cy, Ed and Gus are at Table A, and Bo, Di, Flo
// and Ida at Table B. If Hal cooks, he takes the place of the last.
pub fn with_cooks(count: Int, host_cooks: Bool = false) -> Fair {
  host = joined("Hal")
  id = host.send(Server.cookoffs.create(Details { title: "County Fair" }))
  var made = Fair { id, code: host.send(Server.lineup.get(id)).code, host }
  for index in 0..count {
    is_hals_turn = host_cooks and index == count - 1
    made.enter(if is_hals_turn { "Hal" } else { names.get(index) else "cook{index}" })
  }

  made
}

// The same, once the first round has started.
pub fn started(count: Int, host_cooks: Bool = false) -> Fair {
  made = with_cooks(count, host_cooks: host_cooks)
  made.start()
  made
}

// Anyone but the host creates an account first.
pub fn Fair.enter(edit self, name: Str) {
  cook = if name == @host.name { copy @host } else { joined(name) }
  _ = cook.send(Server.entries.enter(@code, Dish { name: "{name}'s Red" }))
  @cooks[name] = cook
}

pub fn Fair.cook(self, name: Str) -> TestClient { @cooks.get(name) else panic("no such cook") }

pub fn Fair.seats(self) -> List<lineup.Seat> { @host.send(Server.lineup.get(@id)).seats }

pub fn Fair.id_of(self, name: Str) -> Text {
  @seats().first_where(seat => seat.name == name)?.cook_id else panic("no such cook")
}

// The host removes the cook.
pub fn Fair.remove(edit self, name: Str) {
  @host.send(Server.lineup.remove(@id_of(name), @id))
  @cooks.retain((other, _) => other != name)
}

// ## What people are shown

pub fn Fair.open_as(self, person: TestClient) -> BrowserTab { person.open_tab("/cookoffs/{@id}") }

// This is what the host is told.
pub fn Fair.progress(self) -> rounds.Progress { @host.send(Server.rounds.progress(@id)) }

pub fn Fair.phase(self) -> Phase { @progress().phase }

// Each open group's number of ballots, and of judges.
pub fn Fair.turnouts(self) -> List<(Int, Int)> {
  @progress().groups.map(group => (group.ballot_count, group.judge_count))
}

pub fn Fair.sheet_of(self, name: Str) -> tasting.Sheet {
  @cook(name).send(Server.tasting.sheet(@id)) else panic("the pots have no numbers")
}

// The draw is random, so the scenes name a pot by its cook.
pub fn Fair.pot(self, cook: Str) -> Int { @sheet_of(cook).own_pot.number }

// The same for several, as in "Bo Flo Di".
pub fn Fair.pots(self, cooks: Str) -> List<Int> { cooks.split(' ').list().map(cook => @pot(cook)) }

// ## Stages

pub fn Fair.starting(self) -> ExportCall<()> {
  Server.lineup.start(@id, @phase(), Seen.of(@seats()))
}

pub fn Fair.start(self) { @host.send(@starting()) }

// This is for a scene in `play_with_loaded_dice`.
pub fn Fair.start_with_seed(self, seed: u64) -> Reply {
  starting = @starting()
  ChosenSeed.set(seed)
  reply = @host.post_call(starting)
  ChosenSeed.set(none)
  expect reply.status() == 200
  reply
}

pub fn Fair.reopen(self) { @host.send(Server.lineup.reopen(@id, @phase().draw)) }

pub fn Fair.close(self, round: Stage) {
  @host.send(Server.rounds.close(@id, Phase { ..@phase(), stage: round }))
}

// ## Ballots

pub fn Fair.ballot(self, group: Group, cooks: Str, draw: Int = 1) -> ExportCall<()> {
  Server.tasting.hand_in(@id, draw, group, @pots(cooks))
}

pub fn Fair.vote(self, judge: Str, cooks: Str) {
  list = @sheet_of(judge).list else panic("they have nothing to rank")
  @cook(judge).send(@ballot(list.group, cooks, list.draw))
}

// Each of these cooks who has a tasting list ranks its pots in the order that their cooks are named
// here. The pots of those who stay away come last.
pub fn Fair.these_vote(self, present: [Text]) {
  absent = @cooks.keys().filter(name => not present.has(name))
  sheets = (present.list() + absent).map(name => @sheet_of(name))
  for index, judge in present {
    list = sheets[index].list else continue
    ranking = sheets.filter(it => list.samples.has(it.own_pot)).map(it => it.own_pot.number)
    @cook(judge).send(Server.tasting.hand_in(@id, list.draw, list.group, ranking))
  }
}

// The same for everyone, in the order that they entered.
pub fn Fair.all_vote(self) { @these_vote(@cooks.keys()) }

// This ballot doesn't depend on whose pot is whose, as a test of that secret needs.
pub fn Fair.vote_by_number(self, judge: Str) {
  list = @sheet_of(judge).list else panic("they have nothing to rank")
  ranking = list.samples.map(sample => sample.number)
  @cook(judge).send(Server.tasting.hand_in(@id, list.draw, list.group, ranking))
}

// The group's first `count` judges vote by number, whether or not they've voted before.
pub fn Fair.some_vote(self, group: Group, count: Int) {
  judges = @cooks.keys().filter(name => @sheet_of(name).list?.group == group)
  for judge in judges[..count] { @vote_by_number(judge) }
}

// ## Scratches

pub fn Fair.scratching(self, cook: Str) -> ExportCall<()> {
  Server.scratches.add(@id, @phase(), @pot(cook))
}

// The cook scratches their own pot.
pub fn Fair.scratch(self, cook: Str) { @cook(cook).send(@scratching(cook)) }

pub fn Fair.putting_back(self, cook: Str) -> ExportCall<()> {
  Server.scratches.put_back(@id, @phase(), @pot(cook))
}

// The cook puts their own pot back.
pub fn Fair.put_back(self, cook: Str) { @cook(cook).send(@putting_back(cook)) }

// ## What was saved

data SavedScore { pot: Int, total: Int, firsts: Int }
data SavedTally { scores: List<SavedScore> }
data SavedRound { a: SavedTally, b: SavedTally }
data SavedContest { first_round: SavedRound, final: SavedTally }
data SavedCookoff { contest: SavedContest }
SavedCookoff is Json

// No reply has a pot's total and first places, so this reads them from the disk once the cookoff is
// over. The final's pots come first, then Table A's, and then Table B's.
pub fn saved_figures() -> List<(Int, Int)> {
  saved = json.decode<SavedCookoff>(scenarios.stored_rows("cookoffs")[0].value).contest
  scores = saved.final.scores + saved.first_round.a.scores + saved.first_round.b.scores
  scores.map(score => (score.total, score.firsts))
}

// ## Cookoffs that are under way

// At Table A, Cy has 5, Gus 7, Ann 7 and Ed 11. Gus goes through, since Ann has no first place.
// At Table B, Flo has 6, Bo 8 and Di 10.
pub fn in_final() -> Fair {
  made = started(7)
  made.vote("Bo", "Cy Ann Ed Gus")
  made.vote("Di", "Cy Gus Ann Ed")
  made.vote("Flo", "Gus Ann Cy Ed")
  made.vote("Ann", "Flo Bo Di")
  made.vote("Cy", "Flo Di Bo")
  made.vote("Ed", "Bo Di Flo")
  made.vote("Gus", "Flo Bo Di")
  made.close(:first_round)
  made
}

// Gus has scratched his pot after all Table A's ballots, and Hal has scratched Ida's after two of
// Table B's. Closed up, Table A has Ed on 7, Cy on 8 and Ann on 9. Otherwise Ann would beat Cy.
pub fn with_scratches() -> Fair {
  made = started(8)
  made.vote("Bo", "Cy Ed Ann Gus")
  made.vote("Di", "Cy Ed Ann Gus")
  made.vote("Flo", "Ed Ann Gus Cy")
  made.vote("Ida", "Ann Gus Ed Cy")
  made.scratch("Gus")
  made.vote("Ann", "Bo Flo Ida Di")
  made.vote("Cy", "Ida Di Flo Bo")
  made.host.send(made.scratching("Ida"))
  made
}

// Table B then has Bo on 6, and Di and Flo on 9. Di has a first place, now that Ida's pot is out.
pub fn Fair.open_final_after_scratches(self) {
  @vote("Ed", "Bo Flo Di")
  @vote("Gus", "Bo Di Flo")
  @close(:first_round)
}

// Ed scratches his pot after three ballots, which leaves Bo on 5, Di on 6 and Cy on 7.
pub fn Fair.scratch_a_finalist(self) {
  @vote("Ann", "Cy Ed Di Bo")
  @vote("Flo", "Bo Di Ed Cy")
  @vote("Gus", "Ed Bo Di Cy")
  @scratch("Ed")
}
