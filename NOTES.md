# Notes

## Rules that always hold
1. Until a move is confirmed, only planners and the manager that it was sent to can tell that it exists. That manager is whoever has the address that it was sent to. No head count, id, refusal, mail, mark, excuse or note gives it away. README.md's known limits have the exceptions.
2. The chart is always one tree: one person is at the top, and everyone else's line leads there with no loop.
3. A move reaches the chart only when its manager confirms it, and just as that manager saw it. No step of planning it changes the chart, not even a title. Nobody is assigned their own move to deliver.
4. Only a planner changes the chart or the plan, apart from marking and confirming a move, which only its manager does. Nothing changes both the chart and the plan, except a confirmation, a new address, and loading or removing the sample.
5. A confirmation adds exactly one announcement, in the words of its move, and says nothing of marks or excuses. An announcement is never changed or taken back, unless the sample is removed.
6. A move that tells its team first never goes public while anyone on that team is neither told nor excused. That goes by the chart at the instant of confirming, even when two managers confirm at once.
7. Nobody on a team is marked as told before its leader, or of different news from what the move now says. A press never marks a newcomer along with others before a notice has pointed them out.
8. A note on a team's list always agrees with an unconfirmed move, and the line above the list counts just the people who have one.
9. The board never calls a move Blocked that its manager could confirm now.
10. An account has the address that its owner confirmed, and nobody can change it. Only planners are sent other people's addresses.
11. Access ends when it's taken away. Someone whom "Remove" has just taken off the chart sees neither it nor the plan, and a disabled or demoted planner's unaccepted invitations let nobody in.
12. An import never drops something that was pasted without saying so. One that succeeds adds one person for each filled line below the headings.
13. Every card of the team that's shown can be read without scrolling sideways, on the chart and in the preview, in any window from 360 pixels up.

## Other rules

### Accounts
- An invitation's week runs from when it was last sent. Disabling an invitee ends their link too, so theirs has expired even once they're enabled. Accounts has a badge for an expired one.
- An invitation can be withdrawn until it's accepted. That ends its link and its role, and frees the address.
- Disabling or demoting a planner withdraws their unaccepted invitations for good, whatever the role. An invitation belongs to its latest sender, even if another planner has changed its role.

### The chart
- A planner's corrections show to everyone at once.
- A head count is a person and everyone below them.
- Someone can't be removed while anyone reports to them, or a planned move names them. Nor can they while their address is a planner's, or is invited as a planner, unless that account is disabled.
- The sample can only be loaded into an empty chart. Removing it, or the last person in it, empties the chart, the plan and the announcements. It can be removed while some of its people are planners, and they stay planners.
- A confirmed move has a "Moved" badge for two weeks.
- The leader's card is centered. Reports that don't fit in one row go on to further rows, in the same order, inside one frame under the leader.
- Long names, titles and team names wrap, and never hide a head count. The outline and the top bar keep a name to one line, and shorten it to fit.

### Importing
- Spaces around a heading are ignored, and so is any other column that has only blank cells. A column that has something in it is named by its heading. If that's blank or missing, it's named by its number from 1, and the first line that has something there.
- An import is refused if one of the five headings is repeated, or if a row has more or fewer cells than the first line. What was pasted stays in the box.
- An import only adds people, and a row whose name someone else has needs an email address.
- Quotation marks around a whole cell are CSV's quoting. One that opens a cell and isn't closed on that line is refused ahead of any other mistake, in any line or column.
- A cell is also refused if it has only spaces or tabs before its first mark, or if text follows a quoted part that has a doubled mark in it or ends in a separator. Any other marks are kept as they're written.

### Forms
- A click outside a form's dialog does nothing. Cancel and Escape close it, and discard what was typed.
- A search for a person matches names, titles and teams, whatever their case or accents. It lists up to 30, starting with anyone whose whole name was typed.
- In a field that chooses a person, Enter keeps whoever is there, or nobody, and sends the form. It only picks from the list if the planner has typed or moved through it since entering the field or last picking. In the chart's empty search, Enter likewise goes nowhere.
- Namesakes are people whose names match, ignoring case, accents and spacing. A planner's forms show each one's present manager and address, both in the list and under the field once they're chosen. "Who's who" shows their addresses too.

### The plan
- Every planner sees the whole plan, including a move of their own.
- A person has at most one unconfirmed move, and the person at the top has none. While they have one, their line can't be corrected, and nor can their title if the move has a new one.
- A move is assigned to someone who has reports, or to the person's new boss.
- A move's wave is one more than the number of unconfirmed moves above that person in the planned chart. So waves renumber as moves are confirmed, and wave 1 is always the one to brief now.
- A move must wait, or is on hold, if confirming it today would make a loop. A plan that would end in a loop can be drafted, and each card that leads into the loop shows it.
- A manager is locked out if they have no address, their account is disabled, or their invitation has expired. One who has no account yet isn't. Any move's card warns for as long as its manager is locked out, and a move that they already have stays sent.
- A move can't be sent if it must wait, it leads into a loop, or its manager is locked out, and a wave's Send button leaves it out. Any other can be sent ahead of its wave.
- A sent move counts under "With managers", and is Blocked only if it must wait or its manager is locked out. A draft is Blocked only if it must wait or leads into a loop.
- Sending moves mails each of their managers once, and the mail names nobody. No other step of a move sends mail.
- A sent move has to be taken back before it's edited. A planner can't confirm for an absent manager, but can take the move back and assign it to someone else.
- Changing, removing or adding someone's address makes a draft of every move that was sent to them, with its words intact. If there are any, the form says how many. A change of case isn't a new address.

### Telling a team first
- The team is everyone below the mover on today's chart, at any depth, except the manager who delivers the move. Whoever leaves it drops off the list, and has their mark and their excuse again if they come back.
- With the choice off, or with nobody on the team, a move is confirmed in one step. If all of the team is excused, the mover needn't be marked, since confirming says that they were told.
- Marking a branch or the whole team includes anyone who's excused. Someone who's both told and excused counts as told, and is excused again if their mark is undone.
- Marking covers only people whom the screen listed, and passes over anyone who has left the team since. It's refused if that leaves nobody. Marking and undoing are both refused if the move has changed.
- Nobody can be marked while a move is on hold, but a mark can be undone. Undoing the mover's undoes them all, including those of people who have left the team, after a warning.
- A planner can excuse anyone on the team, and withdraw that, in a draft or a sent move.
- Marks and excuses outlast every change to a move, except that a different new boss or new title clears the marks. Spaces around a title don't make it different.
- Before that change or a discard, the planner is warned how many people have heard, counting the mover and any who have left the team. If that number has changed since the warning, nothing is saved.
- A card on the board warns that its manager hasn't heard about their own move, until they're marked as told of it.
- A newcomer is someone who joins a team, or comes back to it, after its manager's page has first shown that team. Only a reload starts that afresh. Changing branch within a team isn't joining it.
- The first press for a branch or a whole team of several people marks nobody if it would mark a newcomer, even one who's all that it has left to mark. A notice names up to five of those newcomers, and says how many more. None of them stops a later press on that card. A double click counts as one press, and a person's own "Mark told" is never stopped for this.

### Notes on a team's list
- Someone with an unconfirmed move has "Own move: to Gus", whether or not that move tells its team first, or could be confirmed today. Anyone else who's below such a person has "Goes with Di", which names the nearest on today's chart. Only people below the card's own mover count.
- Notes go by the moves that the reader may see now, so taking a move back takes its notes off its manager's cards. A planner gets every note, even on a card that they deliver themselves.
- If the manager who delivers a move is below its mover and has a move of their own, a planner sees that their reports go with them.
- The line above the list counts all of it, whatever is searched for, filtered or folded, and whoever is told or excused. With no notes, there's no line. A search doesn't look in the notes.
