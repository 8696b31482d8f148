# Notes

## Open questions
None.

## Rules that always hold
1. No cook ever ranks a group that has their own dish in it, or had it until it was scratched.
2. Only the cookoff's cooks rank. Each ranks the other table, and those who are knocked out rank the final. A scratch changes no group's judges: a cook who is scratched in the first round counts as knocked out, and a scratched finalist doesn't.
3. When it's handed in, a ballot places every remaining pot in its group exactly once, and no scratched one.
4. A cook has one ballot in a round. Only they can hand it in or change it, and only while that round is open.
5. Nobody sees another cook's ballot. That includes the host and the site's admins. It stops at what the published results give away.
6. A pot's total is the sum of its ranks, and the lowest total wins. Equal totals are separated by first places, and then by the lower pot number.
7. The best two remaining pots from each table go to the final. Nobody takes a scratched finalist's place.
8. No cook is told whose pot is whose, or what another dish is called, until the final results. Nor is any cook but its own told who scratched a pot, and putting it back tells them neither. That includes a host who cooks.
9. A cook has one dish in a cookoff, and only they can enter it or change it.
10. Nobody enters, leaves or changes tables while the pots have numbers.
11. Only its host can run a cookoff. Scratching their own pot and putting it back are the only changes that a cook makes to it.
12. A round's result never changes once it's counted.
13. A ballot counts only for the pot numbers that it was written for.
14. A result counts every ballot that was handed in for its group and draw, and no other. The group's scratched pots are struck from each ballot, the pots below move up, and none of those struck gets a place.
15. A draw gives each entry one pot, at its own table.
16. A host's decision to start, reopen, close or cancel only counts in the stage and the draw that it was made in. So does anyone's scratch or put-back.
17. A host with a dish never closes a round unless more than half of each group's judges have voted. That goes for the final, whether or not their pot is in it.
18. A host who was ever shown whose pot is whose never judges in that cookoff. So once its pots have ever been numbered, its host can't enter it, even after withdrawing an earlier dish. The one exception is a host who entered after a reopen, before that was refused. They still judge.
19. After the first numbering, a host with a dish changes a cook's table only to even the tables out. They can't shuffle, and can move a cook only from a table that has at least two more than the other.
20. An account that hosts 50 or more cookoffs that haven't reached their results is refused another, and told to finish or cancel one. Those that it only cooks in don't count.
21. Only its cook or a host with no dish scratches a pot, and only while its group is being ranked. A host who scratches their own pot does so as its cook, and is still a host who cooks.
22. A scratch never leaves its group fewer than two pots, and changes no pot's number or table.
23. A scratch stands until its pot is put back or entries are reopened, and scratching the pot again meanwhile changes nothing. A reopen clears all the scratches, and their cooks are still entered.
24. Only whoever scratched a pot puts it back, and only while its group is being ranked. It keeps its number and table, and returns to its old place on each ballot that it was struck from. Other scratches stand, and nothing is kept of the one that was undone.
25. A pot is put back only if every ballot that's in for its group places it. So it stays out once a ballot is handed in without it.
26. If the host wasn't warned before closing the first round, the final can be closed once those of its judges who voted in the first round vote in it. Only the host is told, and the warning depends on nobody's ranking.
27. A screen never says that an order is in while it's sending a different one.
28. A cook's tasting notes, and an order that they haven't handed in, stay on their device until they sign out or someone else signs in. No other account gets them.

### Who may see and do what
| Person | Sees | Does |
|-|-|-|
| A visitor | How a cookoff works | Creates an account, or signs in |
| Anyone signed in | Their own cookoffs, and the invitation of any whose code they have | Hosts a cookoff, or enters one by its code |
| A cook | Their own dish, pot number and ballot, their tasting list, which pot numbers are in each open group and which of those are scratched, who scratched their own pot, how many have entered and voted, and the final results | Changes their dish, withdraws, ranks, scratches their own pot, and undoes their own scratch |
| The host | The code, who is at which table, which numbers are scratched in the open round, who has yet to vote in the first round, how many of its ballots make the final sure, and the final results | Edits or cancels the cookoff, removes a cook, splits the tables, has the pots numbered, reopens entries, and closes each round |
| A host who cooks | What a cook and the host see | What both do, within rules 17 and 19 |
| A host who isn't cooking | Also whose pot is whose, which pots they scratched, and who has yet to vote in the final | Scratches any pot, undoes their own scratches, and never ranks |
| Staff and admins | Accounts, and no more of a cookoff than anyone else | Invite and disable accounts. Admins give out those two roles |

## Other rules
- The host may cook. They know who is at which table, but aren't told whose pot is whose.
- A cookoff has 6 to 60 cooks, and its tables are drawn to differ in size by one at most, though scratches may make them uneven. With five, the final's result would be one cook's ballot.
- Two ballots can make a result, and one can't. A host with no dish may close a round once each group has two.
- Absent cooks can hold up a round whose host cooks. The host's screen says which groups are short, and by how many ballots.
- When a group has fewer than four judges, their tasting list says, before they hand it in, that the results may reveal how they voted.
- The results show only each group's order, with no totals, first places or tie-break notes, since ballots can be worked out from those.
- A new cook joins the smaller table, until the host moves them.
- Pot numbers are drawn at random across both tables, so the last tie-break favors neither.
- A dish's heat and allergens are shown beside its number to those who taste it. Its cook can correct it until the results.
- The first round's standings stay hidden until the end, so that they can't sway the final.
- A cookoff's date is only for information. Nothing opens or closes by the clock.
- Canceling a cookoff deletes all of it. One that has finished can't be canceled or changed.
- A cook may hand in a ballot again until its round closes, and the last to arrive counts.
- A change that's made while a ballot is on its way stays on the screen, and won't count until it's handed in. That goes for a return to the earlier ballot too, by a move or by "Undo my changes".
- A note is stored as it's typed, so there's no warning when its pot leaves the screen. There is one if the device has refused to store that note.
- After a password is reset, "Sign in with it" leads to a form for signing in, whoever is signed in on that device. It signs nobody out.
- Until the first round is counted, the host may reopen entries. The pots are then numbered afresh, and the earlier ballots don't count.
- In a first round that follows a reopen, every cook's screen says that the pots have new numbers, that any old label must be replaced, and that earlier ballots don't count. It shows on any device, until they hand in a ballot under the new numbers. A host who cooks has it over both their tabs.
- A host who entered before the first numbering keeps that dish through a reopen, and can change or withdraw it. One who can't enter is told why, and is offered no form.
- A host who cooks is told of rule 19 before confirming a reopen, and that they can't withdraw and enter again. Their screen then offers only the moves that it allows, with no dragging. They can still remove a cook.
- The screen asks before a scratch, and says for how long it can be undone. It doesn't ask before a put-back. Either is given the reason if it's refused.
- Only whoever scratched a pot is shown its "Put back" button: its cook on their own screen, or the host on the board. The button stays until the round closes, even once rule 25 would refuse it.
- If its cook, or a host with no dish, puts back a pot of an open group that isn't scratched, nothing changes.
- A pot that's put back is like any other, and can be scratched again. The notices and marks of its scratch go.
- A scratched pot drops out of an open tasting list by itself, with a notice of its number. The cook's order for the others and their notes stay, and a ballot that was in is still in.
- A pot that's put back returns to an open tasting list by itself, with its notes. It has its old place in an order that hasn't been handed in, unless the cook rearranged that order while it was out. Then it's left to place.
- A ballot that names scratched pots is refused with their numbers.
- The results list a scratched pot under the group that it was scratched from, after the placed pots and by number, with its cook, its dish and who scratched it. A scratched finalist keeps its place at its table. The podium has only placed pots.
- The host's card for a latecomer or a no-show says when a scratch will do in place of a reopen, and that a scratched pot's cook still has to judge.
- The final is sure of its ballots if the first round, over both tables, has at least four more than the final will need. That card gives the number. With fewer in, the question before closing the first round warns that the final may never be finished and can't be reopened, and that the host can wait or reopen entries. They may still close.
- The host may replace a cookoff's code, and the old one stops working.
