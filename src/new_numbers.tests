// After a reopen, every cook has to learn that the pots have new numbers.
import test_tabs { BrowserTab, css }
import server/scenarios { wait }
import ./fair
import ./loaded_dice { ChosenSeed, SeedChoice }
import ./main { play, play_with_loaded_dice }
import ./account

with scenarios, test_tabs

fn has_notice(tab: BrowserTab) -> Bool {
  tab.texts(css("[role=status]")).has(
    "The pots have new numbers. Replace any old label on your pot with its new number. Earlier ballots don't count, so hand one in under the new numbers."
  )
}

test "a cook who missed a reopen is told of the new numbers on any phone, until they vote" {
  play(() => {
    var event = fair.started(8, host_cooks: true)
    before = event.open_as(event.cook("Ann"))
    expect not has_notice(before)
    event.these_vote(["Hal", "Ann"])
    before.close()

    event.reopen()
    event.enter("Joy")
    event.start()
    [phone, joy, host] =
      ["Ann", "Joy", "Hal"].map(name => event.open_as(event.cook(name))) else never
    expect has_notice(phone) and has_notice(joy) and has_notice(host)
    phone.reload()
    other = test_tabs.open_tab("/cookoffs/{event.id}", browser: "other phone")
    account.sign_in_by_form(other, "Ann", "a-password")
    expect has_notice(phone) and has_notice(other)

    list = event.sheet_of("Ann").list else never
    for sample in list.samples { phone.click("Place pot {sample.number}") }
    expect has_notice(phone)
    phone.click("Hand in my ballot")
    wait(2s)
    expect not has_notice(phone) and not has_notice(other)
    expect has_notice(joy) and has_notice(host)
  })
}

type Cook = Int where 0 <= it < 6
type Step = vote(Cook) | scratch(Cook) | renumber(is_same_draw: Bool)
type Steps = List<Step> where it.size <= 8

// Each run ends with two reopens, the first of which gives every cook the same number again.
test "a cook has the notice just when they haven't voted since a reopen, and never in the final" (
  steps: Steps,
) with ChosenSeed = SeedChoice {} {
  set_time_limit(5m)
  play_with_loaded_dice(() => {
    event = fair.with_cooks(6, host_cooks: true)
    var seed: u64 = 0, is_behind = [false; 6]
    _ = event.start_with_seed(seed)
    cooks = event.cooks.keys()
    tabs = cooks.map(name => event.open_as(event.cook(name)))
    for step in steps + [Step.renumber(true), Step.vote(0), Step.renumber(false)] {
      match step {
        :vote(index) => {
          event.vote_by_number(cooks[index])
          is_behind[index] = false
        }
        :scratch(index) => _ = event.cook(cooks[index]).post_call(event.scratching(cooks[index]))
        :renumber(is_same_draw) => {
          event.reopen()
          if not is_same_draw { seed += 1 }
          _ = event.start_with_seed(seed)
          is_behind.fill(true)
        }
      }

      wait(2s)
      expect tabs.map(has_notice) == is_behind
    }

    // Ed is knocked out, and reaches the final without ever having voted under these numbers.
    event.these_vote(["Ann", "Bo", "Cy", "Di"])
    event.close(:first_round)
    wait(2s)
    expect not tabs.any(has_notice)
  })
}
