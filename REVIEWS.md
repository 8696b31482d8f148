# Reviews

## 2027-01-08, at 80e337c
I found two bugs. I saw no wrong count and no panic.

### What I tried
- **The built server:** 62 cookoffs of 6 to 60 cooks, a third of them with a host who cooks. They had about 2,800 random scratches and put-backs, from cooks, hosts, a stranger and an admin, with ballots in between, and four were killed and restarted in each round. Every acceptance, refusal and result matched a separate model, and no call took over 30 ms.
- **Also on it:** 61 entries at once, ballots at once, a put-back repeated after a restart, empty and huge ballots, and reads by a stranger, an admin and a visitor.
- **The page:** no-shows, a slow or lost connection, two tabs, a restart under an open ballot, a shared phone whose session ended while its tab was closed, odd text, dates and codes, and the longest dish on a narrow phone.

### Bugs
**1. The host is told that scratching a no-show "will do", and the cookoff then can't be finished.**
- **Input:** six cooks, and a host with no dish. Ed never comes. The host's card "A latecomer, or a no-show?" says "If a pot is spilled, runs dry or never arrives, scratching it will do, as long as its table keeps two." The host scratches Ed's pot, the other five vote, and the host closes the first round. Flo, who is knocked out, ranks the final.
- **Right answer:** the cookoff reaches its results, or the host is told that a scratch won't do while entries can still be reopened. NOTES.md says that this card "says when a scratch will do in place of a reopen", and it only lets absent cooks hold up a round whose host cooks.
- **What it did:** nothing warned the host, at the scratch or at the close. The final's judges are Flo and Ed, so it stays at "1 of 2 ballots", and closing it is refused: "The final needs at least 2 ballots". Reopening is refused too. Unless Ed ranks pots that he never tasted, all that's left is to cancel, which deletes every ballot. Not even the first round's results are ever shown. This happens whichever of the six is absent.
- **With a host who cooks,** the card gives the same advice. Of eight cooks, one from each table stays home and scratches their own pot. The first round closes, and the final stays at "2 of 4 ballots" and "needs 1 more ballot". The owner has accepted that absent cooks can hold up such a round, but here the card steers the host away from what works: when I reopened and removed those two, the cookoff finished.

**2. A judge's correction is silently dropped if it's made while their ballot is on its way.**
- **Input:** Ann's ballot P Q R S is in. She moves Q up, and presses "Hand in my ballot" on a connection that takes three seconds (`tab.set_network(:late_request(3s))`). Before the reply, she moves Q back down, or presses "Undo my changes".
- **Right answer:** her screen keeps P Q R S, and says "This order won't count until you hand it in." That's what it does if she makes any other move in those seconds, and NOTES.md says that an order that hasn't been handed in stays on the cook's device.
- **What it did:** it showed P Q R S with "Your ballot is in". When the reply came, it changed to Q P R S under the same words, with no notice. Q P R S is what's saved, so a judge who has put her phone away is counted for the order that she took back.

### For the owner to decide
README.md or NOTES.md names each of these. I tried them, and each could hurt someone.
1. **One ballot makes a mistaken scratch final.** The host scratches a pot, one judge hands in a ballot, and the put-back is refused. That's the open question in NOTES.md. Judges vote during those very minutes, so the ticket's no-show who "walks in ten minutes later" will often stay out.
2. **A judge who was promised secrecy can have their whole ballot worked out.** With eight cooks, a tasting list says "Nobody else will see how you ranked them", but a host with no dish may close on two ballots. One judge voted 1 6 7 8, and the results showed 1 8 7 6. The only ballot that gives that is 8 7 1 6, which was the other judge's. Should the promise depend on the ballots counted, and not on the number of judges?
3. **A host with no dish can choose the finalists.** With all eight ballots in, I scratched two pots at each table and closed the round. Their cooks can't undo that, and the others only learn who did it from the results.
4. **Such a host can also compete, under a second address.** The board names every pot's cook, while their other account has a pot and a ballot.
5. **A host who cooks can know a latecomer's pot.** After a reopen, the latecomer's was the only pot on the host's list with "peanuts".
6. **A canceled cookoff isn't gone from the disk at once.** Its dish's name was still there in plain text 20 seconds later, and gone after a restart. Stet's store may keep removed rows for a day, though the host is told that every dish and ballot "will be deleted".

## 2027-01-08, a second look, at d4ad80a
I found two more bugs, both on the page and both about a judge's notes. I saw no wrong count, no leak of a ballot and no panic. The code hasn't changed since the review above, so its two bugs are still open.

### What I tried
- **Upgrades:** cookoffs of 7 to 60 cooks, at every stage, saved by builds of 6abbae7 and dd515cd. I killed each server and finished them on today's, with 28 scratches and 27 put-backs in one. Every result matched a separate count. Going back to 6abbae7 was refused, as README.md says, and lost nothing.
- **The data folder:** a log that's cut short, a missing folder, and a second server on the same one. Each refused to start, waited, or logged what it had dropped.
- **Accounts:** sixty sign-ups at once, joining with an address that's invited or taken, old and repeated codes, staff who invite over a member or an admin, password resets, and a session that runs out during the tasting.
- **The page:** a scratch, put-back or close in the middle of moving a pot, thirty pots on a touch screen, full storage, notes in two tabs, Back after a reopen or a sign-out, two edits of the details at once, the host's actions on a slow connection, time zones, and random steps.
- **Not tried:** `stet deploy docker` and out/backup, since this copy of the toolchain lacks their tool. `stet release` passed, but couldn't verify its build for the same kind of reason.

### Bugs
**1. Resetting a forgotten password erases a judge's notes and their unfinished ballot.**
- **Input:** Zed signed in on his phone 30 days ago. At the tasting he writes a note on each pot and places them all, and then his session runs out. He presses "Forgot your password?", opens the mailed link on that phone, sets a password, presses the screen's only button, "Sign in with it", and signs in.
- **Right answer:** his notes and his order are still there. NOTES.md says that they "stay on the cook's device until they sign out", and he never chose to. They are there if he goes to the home page's address in place of pressing that button.
- **What it did:** every note was blank, and the list said "4 pots left to place", with no question before and no notice after. They were only on that phone, so he has to taste again or rank from memory. It also happens if he was still signed in when he opened the link: he's asked to sign in again, and is then shown the same button.

**2. A judge is told that their notes "may not have been saved", when they were.**
- **Input:** Ed types notes on the pots of his tasting list, and leaves the page open. The host closes the first round, or one of those pots is scratched. It makes no difference that his ballot is in, or that he typed them ten minutes ago. Only a note that he typed before pressing its pot's "Place" is spared.
- **Right answer:** no warning, since nothing was lost. The notes are on the device, and show again when their pot reaches the final or is put back.
- **What it did:** it said "This page has changed, and your text may not have been saved. You had typed: …", and quoted all those notes. That stays until he dismisses it or reloads, through a put-back, the final and the results. With sixty cooks and a short note on each pot, it covers half of a 390 by 664 screen as the final starts, and he has to scroll inside it to find "Dismiss".

### For the owner to decide
I tried each of these. README.md names the first three as limits, and the rules allow the rest.
1. **A host who cooks can get into the final by when they close.** Of eight cooks, three of the four judges of the host's table had voted, and the host's screen named the fourth. Closing then put the host's pot through. With the fourth ballot, it was out.
2. **Such a host can pick out the pot of a cook who came on time.** I reopened, removed two cooks from the other table, and moved the chosen cook there to even it out. Theirs was the only pot on the host's list with a new allergen.
3. **A cook who is coming last can change who reaches the final.** With the ballots of the ticket's case 1, P and R go through. If S's cook scratches S just before the close, Q and R do, and the host can't undo that.
4. **Nobody is told that the pots have new numbers.** Ann labeled her pot 5 and handed in her ballot. While her phone was locked, the host reopened and started again. It then said "Yours is pot 2" over an empty ballot, with no word that anything had changed. If she doesn't notice, her pot is tasted under a number that's now someone else's, and a host who cooks can't check the labels.
5. **A host who cooks can cancel on learning that they're out.** I did so with every ballot of the final in. No result is ever shown.
6. **Two cooks with the same name look alike to the host.** The board showed "Pot 1 Sam" and "Pot 4 Sam", and nobody can change their name. A host who scratches the absent Sam's pot has only the table to go by, and one ballot makes a mistake final.
