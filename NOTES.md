# Notes

## Rules that always hold

| Who | Sees | Does |
|-|-|-|
| Someone who isn't a planner, and whose address isn't on the chart | Nothing | Nothing |
| An employee | The chart, its head counts, and the confirmed moves | Nothing |
| A manager | The same, and the moves that were sent to them to deliver | Marks who has been told of those moves, and confirms them |
| A planner, on the chart or not | Everything | Keeps the chart, drafts and sends moves, excuses people from being told, and looks after accounts |

1. Until a move is confirmed, only planners and its assigned manager can tell that it exists. No head count, id or refusal gives it away. As a known limit, the timing of a live update can show that something was saved: with 10,000 people, it takes about 1 ms if nothing was, and 10 ms after a draft. It doesn't show what was saved, or whose move it is.
2. The chart is always one tree: one person is at the top, and everyone else's line leads there with no loop. That's so even when two managers confirm at once.
3. A move reaches the chart only when its assigned manager confirms it, and just as that manager saw it. No step of planning it changes the chart, not even a title. Apart from a confirmation and the sample, only the correction of an address changes both the chart and the plan.
4. Nobody is assigned their own move to deliver.
5. Apart from confirming a move and marking who has been told of it, only a planner changes the chart or the plan.
6. A confirmation adds exactly one announcement, in the words of its move. An announcement is never changed or taken back, unless the sample company is removed. To undo a move, draft another.
7. An account has the address that its owner confirmed, and nobody can change it.
8. Every card of the team that's shown can be read without scrolling sideways, on the chart and in the preview, in any window from 360 pixels up.
9. An import never drops something that was pasted without saying so.
10. A move is only ever shown to planners, and at the address that its manager had when it was sent. README.md has the one limit, for moves that an earlier release sent.
11. A disabled or demoted planner's unaccepted invitations let nobody in.
12. The board never calls a move Blocked that its manager could confirm now.
13. A move that tells its team first never goes public while anyone on that team is neither told nor excused. That goes by the chart at the instant of confirming, even when two managers confirm at once.
14. Nobody on a team is marked as told before its leader, or of different news from what the move now says.
15. Nothing about a team's briefing gives away its move, or any other, to someone who may not see it. Marks and excuses send no mail, change nothing on the chart, and aren't in the announcement.
16. A note on a team's list never describes a move that has been confirmed or discarded, or says something different from what that move now says.
17. The line above a team's list counts just the people on that list who have a note.
18. A note never changes who has to be told, or whether a move can be confirmed.
19. Someone whom "Remove" has just taken off the chart sees neither it nor the plan.
20. An import that succeeds adds one person for each filled line below the headings.
21. A press never marks a newcomer along with others before a notice has pointed them out.

## Other rules
- Anyone may create an account. Unless it's a planner's, it shows the chart only while its address belongs to someone on it.
- Changing, removing or adding someone's address takes back every move that was sent to them, in the same change. Each becomes a draft with its words intact, and no mail goes out. If there are any, the form says how many. A change of case alone, any other correction and a refused one take back nothing.
- An invitation expires a week after it was last sent. Disabling an invitee ends their link too, so theirs has expired even once they're enabled. Accounts marks an expired one until it's sent again or withdrawn, and an open board notices within a minute.
- An invitation can be withdrawn until it's accepted. That ends its link and its role, and frees the address.
- Disabling or demoting a planner withdraws every unaccepted invitation that they sent, whatever its role, and enabling or promoting them brings none back. An invitation belongs to its latest sender, even if another planner has changed its role.
- A planner's corrections to the chart show to everyone at once.
- Someone can be removed from the chart only when nobody reports to them.
- Someone can't be removed while their address is a planner's, or is invited as a planner, unless that account is disabled. The refusal says to demote or disable them first. Removing the whole sample isn't refused for that, and its planners stay planners.
- The person at the top can't be moved.
- A team goes with its manager. Their reports keep the same manager, so they have no move of their own.
- A planner can't confirm for an absent manager. They take the move back and assign it to someone else.
- Every planner sees the whole plan, including a move of their own, and is trusted with whom they send a move to.
- A person has at most one unconfirmed move. While they do, their line can't be corrected, and nor can their title if the move has a new one. Nobody that it names can be removed.
- A move is assigned to someone who has reports, or to the person's new manager.
- A move's wave is one more than the number of unconfirmed moves above that person in the planned chart. So waves renumber as moves are confirmed, and wave 1 is always the one to brief now.
- A move must wait if confirming it today would make a loop. A plan that would end in a loop can be drafted, and is flagged.
- A sent move counts under "With managers", and has that badge, unless confirming it today would make a loop, or its manager is disabled, has an expired invitation or has no address. Then it's Blocked. Waiting for its team doesn't block it. A draft is Blocked if it must wait or leads into a loop. A card shows a planned loop in either case.
- A head count is a person and everyone below them.
- A manager sees a move only once it's sent. A move that must wait, or that leads into a loop, can't be sent. Any other can be sent ahead of its wave.
- A move can't be sent to a manager who has no address, whose account is disabled or whose invitation has expired, and a wave's Send button leaves it out. One who has no account yet can be sent moves. Disabling an account leaves its moves sent, and so does an invitation's expiry. Any move's card warns for as long as its manager can't sign in.
- A sent move has to be taken back before it's edited.
- An import only adds people, and adds nobody if any row has a mistake. A row whose name someone else has needs an email address.
- An import is refused if one of the five headings is repeated, or if a row has more or fewer cells than the first line. A filled cell past the last heading is reported as a column with a blank heading. With a column's number, the refusal gives the first line that has something there.
- In an import, quotation marks around a whole cell are CSV's quoting. A cell is refused if it has only spaces or tabs before its first mark, or if text follows a quoted part that has a doubled mark in it or ends in a separator. Any other marks are kept as they're written, unless one opens a cell and isn't closed on that line. That's refused ahead of any other mistake, even in the headings or in a column that's ignored.
- The sample company can only be loaded into an empty chart. Removing it, or the last person in it, empties the chart, the plan and the announcements. Until then, whatever is added to it counts as part of it.
- The leader's card is centered. Reports that don't fit in one row go on to further rows, in the same order, inside one frame under the leader.
- Long names, titles and team names wrap, and never hide a head count. The outline and the top bar keep a name to one line, and shorten it to fit.
- A click outside a form's dialog does nothing. Cancel and Escape close it, and discard what was typed.
- A search for a person matches names, titles and teams, whatever their case or accents. It lists up to 30, starting with anyone whose whole name was typed.
- In a field that chooses a person, Enter keeps whoever is there, or nobody, and sends the form. It only picks from the list if the planner has typed or moved through it since entering the field or last picking. In the chart's empty search, Enter likewise goes nowhere.
- Wherever a planner's form chooses a person, anyone who shares a name with someone on the chart, ignoring case, accents and spacing, is also shown with their present manager and their address, if they have them. That's in the list, and under the field once they're chosen. Only planners get other people's addresses.
- The chart marks a confirmed move for two weeks.
- Sending moves mails each of their managers once. The mail names nobody, and taking a move back sends none.

## Telling a team first
- "Tell their team first" is on for a new draft and in the sample, and off in moves that were saved before it existed. With it off, or with nobody on the team, a move is confirmed in one step.
- The team is everyone below the mover on today's chart, at any depth, except the manager who delivers the move. Whoever joins it has to be told too. Whoever leaves drops off the list, and has their mark and their excuse again if they come back.
- Only the manager that a move is sent to can mark or undo. They mark the mover first, and then one person, one person with everyone below them, or the whole team. Those last two include anyone who's excused.
- Marking covers only people whom the screen listed, and is refused if the move has changed. It passes over anyone who has left the team since, and is refused if that leaves nobody.
- A newcomer is someone who joins a team, or comes back to it, after its manager's page has first shown that team. Visiting the app's other screens or taking the move back doesn't start that afresh, and a reload does. Changing branch within a team isn't joining it.
- The first press for a branch or a whole team of several people marks nobody if it would mark a newcomer, however long ago they joined and whatever was hidden, and even if they're the only one left for it to mark. A notice names up to five of the newcomers that it would have marked, and says how many more. None of those stops a later press on that card. A double click counts as one press. Marking one person is never stopped for a newcomer, and a departure stops nothing.
- Nobody can be marked while a move is on hold, but a mark can be undone. Undoing the mover's undoes them all, including those of people who have left the team, after a warning.
- A planner can excuse anyone on the team, and withdraw that, in a draft or a sent move. Someone who's both told and excused counts as told, and is excused again if their mark is undone.
- Confirming waits only for the team. If all of it is excused, the mover needn't be marked, since confirming says that they were told.
- Marks and excuses outlast taking a move back, a new address, a different manager, sending it again, and turning the choice off and on. A different new manager or new title for the mover clears the marks, and excuses stay. Spaces around a title aren't different news.
- Before that change or a discard, the planner is warned how many people have heard, counting the mover and any who have left the team. If that number has changed since the warning, nothing is saved.
- A mark or an excuse never stops someone's correction or removal.
- A card warns that its manager hasn't heard about their own move only until they're marked as told of it.
- A planner's list of a team shows the address of anyone who shares a name. A manager's doesn't.

## Notes on a team's list
- Someone with an unconfirmed move has "Own move: to Gus", whether or not that move tells its team first, or could be confirmed today. Anyone else who's below such a person has "Goes with Di", which names the nearest on today's chart. Only people below the card's own mover count.
- Notes and their line go by the moves that the reader may see. For a manager, those are only the ones that are sent to them now, so taking a move back takes its notes off their cards. A planner gets every note, even on a card that they deliver themselves.
- The manager who delivers a move isn't on its list, and isn't counted. If they're below its mover and have a move of their own, a planner sees that their reports go with them.
- The line counts the whole list, whatever is searched for, filtered or folded, and whoever is told or excused. With no notes, there's no line. A search doesn't look in the notes.
