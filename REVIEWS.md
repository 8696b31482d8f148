# Reviews

## 2027-01-08, at 80e337c
I found two bugs. I saw no wrong count and no panic.

### What I tried
- **The built server:** 62 cookoffs of 6 to 60 cooks, a third of them with a host who cooks. They had about 2,800 random scratches and put-backs, from cooks, hosts, a stranger and an admin, with ballots in between, and four were killed and restarted in each round. Every acceptance, refusal and result matched a separate model, and no call took over 30 ms.
- **Also on it:** 61 entries at once, ballots at once, a put-back repeated after a restart, empty and huge ballots, and reads by a stranger, an admin and a visitor.
- **The page:** no-shows, a slow or lost connection, two tabs, a restart under an open ballot, a shared phone whose session ended while its tab was closed, odd text, dates and codes, and the longest dish on a narrow phone.

### Bugs
**1. The host is told that scratching a no-show "will do", and the cookoff then can't be finished.**
- **Input:** six cooks, and a host with no dish. Ed never comes. The host's card "A latecomer, or a no-show?" says "If a pot is spilled, runs dry or never arrives, scratching it will do, as long as its table keeps two." The host scratches Ed's pot, the other five vote, and the host closes the first round. Flo, who is knocked out, ranks the final.
- **Right answer:** the cookoff reaches its results, or the host is told that a scratch won't do while entries can still be reopened. NOTES.md says that this card "says when a scratch will do in place of a reopen", and it only lets absent cooks hold up a round whose host cooks.
- **What it did:** nothing warned the host, at the scratch or at the close. The final's judges are Flo and Ed, so it stays at "1 of 2 ballots", and closing it is refused: "The final needs at least 2 ballots". Reopening is refused too. Unless Ed ranks pots that he never tasted, all that's left is to cancel, which deletes every ballot. Not even the first round's results are ever shown. This happens whichever of the six is absent.
- **With a host who cooks,** the card gives the same advice. Of eight cooks, one from each table stays home and scratches their own pot. The first round closes, and the final stays at "2 of 4 ballots" and "needs 1 more ballot". The owner has accepted that absent cooks can hold up such a round, but here the card steers the host away from what works: when I reopened and removed those two, the cookoff finished.

**2. A judge's correction is silently dropped if it's made while their ballot is on its way.**
- **Input:** Ann's ballot P Q R S is in. She moves Q up, and presses "Hand in my ballot" on a connection that takes three seconds (`tab.set_network(:late_request(3s))`). Before the reply, she moves Q back down, or presses "Undo my changes".
- **Right answer:** her screen keeps P Q R S, and says "This order won't count until you hand it in." That's what it does if she makes any other move in those seconds, and NOTES.md says that an order that hasn't been handed in stays on the cook's device.
- **What it did:** it showed P Q R S with "Your ballot is in". When the reply came, it changed to Q P R S under the same words, with no notice. Q P R S is what's saved, so a judge who has put her phone away is counted for the order that she took back.

### For the owner to decide
README.md or NOTES.md names each of these. I tried them, and each could hurt someone.
1. **One ballot makes a mistaken scratch final.** The host scratches a pot, one judge hands in a ballot, and the put-back is refused. That's the open question in NOTES.md. Judges vote during those very minutes, so the ticket's no-show who "walks in ten minutes later" will often stay out.
2. **A judge who was promised secrecy can have their whole ballot worked out.** With eight cooks, a tasting list says "Nobody else will see how you ranked them", but a host with no dish may close on two ballots. One judge voted 1 6 7 8, and the results showed 1 8 7 6. The only ballot that gives that is 8 7 1 6, which was the other judge's. Should the promise depend on the ballots counted, and not on the number of judges?
3. **A host with no dish can choose the finalists.** With all eight ballots in, I scratched two pots at each table and closed the round. Their cooks can't undo that, and the others only learn who did it from the results.
4. **Such a host can also compete, under a second address.** The board names every pot's cook, while their other account has a pot and a ballot.
5. **A host who cooks can know a latecomer's pot.** After a reopen, the latecomer's was the only pot on the host's list with "peanuts".
6. **A canceled cookoff isn't gone from the disk at once.** Its dish's name was still there in plain text 20 seconds later, and gone after a restart. Stet's store may keep removed rows for a day, though the host is told that every dish and ballot "will be deleted".
