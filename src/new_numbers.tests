// After a reopen, every cook has to learn that the pots have new numbers.
import test_tabs { BrowserTab }
import server/scenarios { wait }
import ./fair
import ./main { play }
import ./account
import ./tasting

with scenarios, test_tabs

fn has_notice(tab: BrowserTab) -> Bool {
  tab.is_visible(
    "The pots have new numbers. Replace any old label on your pot with its new number. Earlier ballots don't count, so hand one in under the new numbers."
  )
}

test "a cook who missed a reopen is told of the new numbers on any phone, until they vote" {
  play(() => {
    var event = fair.with_host_among(8)
    event.start()
    ann = copy event.cooks[1]
    before = event.open_as(ann)
    expect not has_notice(before)
    event.first_vote(2)
    before.close()

    event.reopen()
    event.cooks.push(event.entered("Joy"))
    event.start()
    (phone, joy, host) =
      (event.open_as(ann), event.open_as(event.cooks[8]), event.open_as(event.host))
    expect has_notice(phone) and has_notice(joy) and has_notice(host)
    phone.reload()
    other = test_tabs.open_tab("/cookoffs/{event.id}", browser: "other phone")
    account.sign_in_by_form(other, "Ann", "a-password")
    expect has_notice(phone) and has_notice(other)

    list = ann.send(Server.tasting.sheet(event.id))?.list else never
    for sample in list.samples { phone.click("Place pot {sample.number}") }
    expect has_notice(phone)
    phone.click("Hand in my ballot")
    wait(2s)
    expect not has_notice(phone) and not has_notice(other)
    expect has_notice(joy) and has_notice(host)
  })
}
