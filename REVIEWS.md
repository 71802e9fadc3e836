# Reviews

## 2027-01-08, at 6152830

I found three bugs. None shows a hidden move to the wrong person, or breaks the tree.

### Bugs, worst first

**1. An import can lose a person and give another the wrong manager, with no warning.**
- Input: on an empty chart, paste these cells into "Import people", with a tab for each `→`. Cy's and Di's titles are ditto marks.

      Name→Title→Manager
      Ada→CEO→
      Bo→Engineer→Ada
      Cy→"→Ada
      Di→"→Bo

- Right: four people, with Cy under Ada and Di under Bo, or else a refusal. Rule 9 in NOTES.md says that an import never drops something that was pasted without saying so.
- Seen: the import succeeds with three people. Di isn't on the chart, and Cy reports to Bo, with the title "Ada Di". It's the same with commas, where the page says "Added 3 people." A title `"Fixer` on one row and `Buyer, vinyl 12"` on the next also loses the second person. Strict CSV would read these as one cell, but the box is also for a spreadsheet's pasted cells.

**2. A move is sent to a manager who can't sign in, and its card doesn't warn.**
- Input: in the company of src/company.tests, invite bo@example.com under Accounts. Bo doesn't open the link, and 8 days pass. Draft Ed's move to Cy, for Bo to deliver, and send it.
- Right: the card warns. NOTES.md says "Any move's card warns for as long as its manager can't sign in", and README.md that nothing is sent to such a manager. Unlike someone with no account yet, Bo can't get in until a planner acts.
- Seen: the move is sent, and the card says "With manager" with no warning. Bo's link has expired, "Forgot your password?" mails him nothing, and creating an account, as the move's mail advises, is refused with "You've already been invited". Accounts shows him as "invited", just as it would with a working link.

**3. Typing a name as the page shows it can miss that person, and choose another.**
- Input: add `Jo  King`, with two spaces as a spreadsheet may have, and `Jo Kingston`. The page shows the first as "Jo King". In "Draft a move", type `Jo King` under "Who moves", and press Enter.
- Right: Jo King is listed first and chosen. NOTES.md says that a search starts with anyone whose whole name was typed, and the planner can't see the second space.
- Seen: only Jo Kingston is listed, and is chosen. With no Jo Kingston, the chart's search finds nobody. With a second Jo King who has one space, only that one is offered, though the app counts the two as namesakes.

### Gaps for the owner to decide
Each was seen, and may be deliberate.
- **A manager's list leaves out other managers' moves.** With Ed's move sent to Cy, Ada's list for Bo has no note on Ed, so she may tell him that he stays with Bo. This is the open question in NOTES.md.
- **An address on the wrong row can send someone their own move.** With Ed's address on Bo's row, Ed's move is sent with no warning, and Ed reads it.
- **A rename keeps a move's marks.** After Bo's team was told "to Cy", Cy's row was renamed Zed. Ada's confirmation, made from the move as it was before, announced "to Zed". That matters if a planner reuses a row for a successor.
- **Real people who are added to the sample are removed with it.** The dialog warns of that, but there's no way back.
- **A planner isn't told when a manager's mail bounces.** After the relay's 550, only the server's log says so.
- **A wave of over 2 MB can't be sent with its one button,** as with 1,100 moves that each have 2,000 characters of talking points. The refusal is "the request is too large", and nothing is sent.

### What I tried, and found right
- **The built server against a model of my own,** with 40 people and 120 rounds of random plans: head counts, waves, waits, loops, and every note for planners and managers. Confirmations were sent at the same time and twice each, with a kill -9 every 20 rounds.
- **Strangers and accounts:** addresses in another case or with look-alike letters, joining at an invited address, ADMIN_EMAIL set to an employee's, and a planner who's demoted or disabled with a form open.
- **Secrecy:** an employee's headers and live updates while moves were drafted. An open page got nothing. My simple probe didn't show the timing leak in rule 1, which doesn't rule it out.
- **Stale screens:** a confirmation's dialog left open as its move, team or address changed, forms open while another planner saved, a lost reply, Back, and double clicks on a filtered list.
- **Imports** with other separators, quotes, a byte order mark, blank lines, odd addresses and 10,000 rows.
- **Mail** through a relay that defers one manager and refuses another. The rest got theirs.
- **Chromium with 10,000 people and 301 sent moves.** The chart, plan and preview opened in under half a second, and the conversations in 2 seconds. Scrolling a team of 258 at 360 pixels reached everyone.

I didn't try data that an earlier release had saved.
