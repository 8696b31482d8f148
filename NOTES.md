# Notes

## Open questions
None.

## Rules that always hold
1. Only the cookoff's cooks rank, and never a group that has their own dish in it, or had it until it was scratched. Each ranks the other table, and those who are knocked out rank the final. A cook who is scratched in the first round counts as knocked out, and a scratched finalist doesn't.
2. A cook has one ballot in a round, which is the last to arrive. Only they hand it in, and only while that round is open. It then places every remaining pot in its group exactly once, and no scratched one.
3. Nobody sees another cook's ballot. That includes the host and the site's admins. It stops at what the published results give away.
4. Until the final results, no cook is told whose pot is whose, what another dish is called, or who scratched or put back another's pot. That includes a host who cooks.
5. A result counts every ballot that was handed in for its group and draw, and no other, and never changes afterwards. The group's scratched pots are struck from each ballot and get no place, and the pots below move up.
6. A pot's total is the sum of its ranks, and the lowest total wins. Equal totals are separated by first places, and then by the lower pot number. The best two remaining pots from each table go to the final, and nobody takes a scratched finalist's place.
7. A cook has one dish in a cookoff, and only they can enter it or change it.
8. A draw gives each entry one pot, at its own table. Nobody enters, leaves or changes tables while the pots have numbers.
9. Only its host can run a cookoff. Scratching their own pot and putting it back are the only changes that a cook makes to it.
10. A host's decision to start, reopen, close or cancel only counts in the stage and the draw that it was made in. So does anyone's ballot, scratch or put-back.
11. A round is never closed unless each of its groups has two ballots. If the host has a dish, more than half of each group's judges must also have voted, even in a final that their pot isn't in.
12. After the first numbering, a host can't enter their cookoff, even after withdrawing an earlier dish, so one who was shown whose pot is whose never judges. The one exception is a host who entered after a reopen, before that was refused. A host with a dish then can't shuffle, and can move a cook only from a table that has at least two more than the other.
13. An account that hosts 50 or more cookoffs that haven't reached their results is refused another, and told to finish or cancel one. Those that it only cooks in don't count.
14. Only its cook or a host with no dish scratches a pot, and only while its group is being ranked. A host who scratches their own pot does so as its cook, and is still a host who cooks. A scratch leaves its group two pots or more, and changes no number, table or judge. It stands until the pot is put back or entries are reopened, which clears every scratch and keeps their cooks entered.
15. Only whoever scratched a pot puts it back, while its group is being ranked, and only if every ballot that's in for that group places it. It returns to its old place on each, and is then like any other pot. Other scratches stand, and nothing is kept of the one that was undone.
16. If the host wasn't warned before closing the first round, the final can be closed once those of its judges who voted in the first round vote in it. Only the host is told, and the warning depends on nobody's ranking.
17. A screen never says that an order is in while it's sending a different one.
18. A cook's tasting notes, and an order that they haven't handed in, stay on their device until they sign out or someone else signs in. No other account gets them.

### Who may see and do what
| Person | Sees | Does |
|-|-|-|
| A visitor | How a cookoff works | Creates an account, or signs in |
| Anyone signed in | Their own cookoffs, and the invitation of any whose code they have | Hosts a cookoff, or enters one by its code |
| A cook | Their own dish, pot number and ballot, their tasting list, which pot numbers are in each open group and which of those are scratched, who scratched their own pot, how many have entered and voted, and the final results | Changes their dish, withdraws, ranks, scratches their own pot, and undoes their own scratch |
| The host | The code, who is at which table, which numbers are scratched in the open round, who has yet to vote in the first round, how many of its ballots make the final sure, and the final results | Edits or cancels the cookoff, removes a cook, splits the tables, has the pots numbered, reopens entries, and closes each round |
| A host who cooks | What a cook and the host see | What both do, within rules 11 and 12 |
| A host who isn't cooking | Also whose pot is whose, which pots they scratched, and who has yet to vote in the final | Scratches any pot, undoes their own scratches, and never ranks |
| Staff and admins | Accounts, and no more of a cookoff than anyone else | Invite and disable accounts. Admins give out those two roles |

## Other rules
- A cook can correct their dish until the results.
- The first round's standings stay hidden until the end, so that they can't sway the final.
- The results show only each group's order, with no totals, first places or tie-break notes, since ballots can be worked out from those.
- The results list a scratched pot under the group that it was scratched from, after the placed pots and by number, with its cook, its dish and who scratched it. A scratched finalist keeps its place at its table. The podium has only placed pots.
- Canceling a cookoff deletes all of it. One that has finished can't be canceled or changed.
- If a host who cooks can't close a round yet, their screen says which groups are short, and by how many ballots.
- The final is sure of its ballots if the first round, over both tables, has at least four more than the final will need. The host's card for a latecomer or a no-show gives that number, and says when a scratch will do in place of a reopen, and that a scratched pot's cook still has to judge. With fewer in, the question before closing warns that the final may never be finished, and that the host can wait or reopen entries.
- After a reopen, every cook's first-round screen says that the pots have new numbers, that any old label must be replaced, and that earlier ballots don't count. It shows on any device, and over both tabs of a host who cooks, until they hand in a ballot under the new numbers.
- A host who cooks is told of rule 12 before confirming a reopen. They keep their dish, and can still change it, withdraw it or remove a cook. Their screen offers only the moves that the rule allows, with no dragging. A host who can't enter is told why, and is offered no form.
- The screen asks before a scratch, and says for how long it can be undone. It doesn't ask before a put-back. Either is given the reason if it's refused.
- Only whoever scratched a pot is shown its "Put back" button: its cook on their own screen, or the host on the board. The button stays until the round closes, even once rule 15 would refuse it.
- If someone who may scratch a pot scratches it twice, or puts it back when it isn't scratched, nothing changes.
- A scratched pot drops out of an open tasting list by itself, with a notice of its number. The cook's order for the others and their notes stay, and a ballot that was in is still in. A new ballot that names scratched pots is refused with their numbers.
- A pot that's put back returns to an open tasting list by itself, with its notes. It has its old place in an order that hasn't been handed in, unless the cook rearranged that order while it was out. Then it's left to place.
- A change that's made while a ballot is on its way stays on the screen, and won't count until it's handed in. That goes for a return to the earlier ballot too, by a move or by "Undo my changes".
- A note is stored as it's typed, so there's no warning when its pot leaves the screen. There is one if the device has refused to store that note.
- After a password is reset, "Sign in with it" leads to a form for signing in, whoever is signed in on that device. It signs nobody out.
