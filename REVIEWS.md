# Reviews

Bugs 1, 2, 4, 5 and 6 have since been fixed, and the owner has settled that a manager gets notes only about moves that are sent to them. Bugs 3 and 7 are open.

## 2027-01-08, at 6152830

I found three bugs. None shows a hidden move to the wrong person, or breaks the tree.

### Bugs, worst first

**1. An import can lose a person and give another the wrong manager, with no warning.**
- Input: on an empty chart, paste these cells into "Import people", with a tab for each `→`. Cy's and Di's titles are ditto marks.

      Name→Title→Manager
      Ada→CEO→
      Bo→Engineer→Ada
      Cy→"→Ada
      Di→"→Bo

- Right: four people, with Cy under Ada and Di under Bo, or else a refusal. Rule 9 in NOTES.md says that an import never drops something that was pasted without saying so.
- Seen: the import succeeds with three people. Di isn't on the chart, and Cy reports to Bo, with the title "Ada Di". It's the same with commas, where the page says "Added 3 people." A title `"Fixer` on one row and `Buyer, vinyl 12"` on the next also loses the second person. Strict CSV would read these as one cell, but the box is also for a spreadsheet's pasted cells.

**2. A move is sent to a manager who can't sign in, and its card doesn't warn.**
- Input: in the company of src/company.tests, invite bo@example.com under Accounts. Bo doesn't open the link, and 8 days pass. Draft Ed's move to Cy, for Bo to deliver, and send it.
- Right: the card warns. NOTES.md says "Any move's card warns for as long as its manager can't sign in", and README.md that nothing is sent to such a manager. Unlike someone with no account yet, Bo can't get in until a planner acts.
- Seen: the move is sent, and the card says "With manager" with no warning. Bo's link has expired, "Forgot your password?" mails him nothing, and creating an account, as the move's mail advises, is refused with "You've already been invited". Accounts shows him as "invited", just as it would with a working link.

**3. Typing a name as the page shows it can miss that person, and choose another.**
- Input: add `Jo  King`, with two spaces as a spreadsheet may have, and `Jo Kingston`. The page shows the first as "Jo King". In "Draft a move", type `Jo King` under "Who moves", and press Enter.
- Right: Jo King is listed first and chosen. NOTES.md says that a search starts with anyone whose whole name was typed, and the planner can't see the second space.
- Seen: only Jo Kingston is listed, and is chosen. With no Jo Kingston, the chart's search finds nobody. With a second Jo King who has one space, only that one is offered, though the app counts the two as namesakes.

### Gaps for the owner to decide
Each was seen, and may be deliberate.
- **A manager's list leaves out other managers' moves.** With Ed's move sent to Cy, Ada's list for Bo has no note on Ed, so she may tell him that he stays with Bo. This is the open question in NOTES.md.
- **An address on the wrong row can send someone their own move.** With Ed's address on Bo's row, Ed's move is sent with no warning, and Ed reads it.
- **A rename keeps a move's marks.** After Bo's team was told "to Cy", Cy's row was renamed Zed. Ada's confirmation, made from the move as it was before, announced "to Zed". That matters if a planner reuses a row for a successor.
- **Real people who are added to the sample are removed with it.** The dialog warns of that, but there's no way back.
- **A planner isn't told when a manager's mail bounces.** After the relay's 550, only the server's log says so.
- **A wave of over 2 MB can't be sent with its one button,** as with 1,100 moves that each have 2,000 characters of talking points. The refusal is "the request is too large", and nothing is sent.

### What I tried, and found right
- **The built server against a model of my own,** with 40 people and 120 rounds of random plans: head counts, waves, waits, loops, and every note for planners and managers. Confirmations were sent at the same time and twice each, with a kill -9 every 20 rounds.
- **Strangers and accounts:** addresses in another case or with look-alike letters, joining at an invited address, ADMIN_EMAIL set to an employee's, and a planner who's demoted or disabled with a form open.
- **Secrecy:** an employee's headers and live updates while moves were drafted. An open page got nothing. My simple probe didn't show the timing leak in rule 1, which doesn't rule it out.
- **Stale screens:** a confirmation's dialog left open as its move, team or address changed, forms open while another planner saved, a lost reply, Back, and double clicks on a filtered list.
- **Imports** with other separators, quotes, a byte order mark, blank lines, odd addresses and 10,000 rows.
- **Mail** through a relay that defers one manager and refuses another. The rest got theirs.
- **Chromium with 10,000 people and 301 sent moves.** The chart, plan and preview opened in under half a second, and the conversations in 2 seconds. Scrolling a team of 258 at 360 pixels reached everyone.

I didn't try data that an earlier release had saved.

## 2027-01-08, a second review, at 700f806

I looked where the first review didn't, and found four more bugs. The code hasn't changed since then, and I didn't try its three again. Unless an input says otherwise, it starts with the company of src/company.tests.

### Bugs, worst first

**4. Removing a planner from the chart says that their access ends, and they keep the whole plan.**
- Input: Ed creates an account and is made a planner. He leaves the company, so another planner presses "Remove Ed" on the chart, and then drafts Flo's move to Cy.
- Right: either Ed loses his access, or the dialog says that he keeps it until his account is disabled or demoted. A planner needn't be on the chart, but whoever removes one relies on what the dialog says.
- Seen: the dialog says "they'll no longer be able to see the chart", and nothing follows it. Ed signs in again, sees the chart, reads Flo's draft with its talking points, and disables the planner who removed him. Accounts also says that an account shows "nothing unless their address is on the chart".

**5. Someone who joins a team while its card is open can be marked as told, unseen.**
- Input: add 300 people under Bo. Send Ada Bo's move to Cy, with "Tell their team first" on. She marks Bo, and scrolls down the list until Di is far out of view. The planner adds Hal under Flo. Ada scrolls back to Di, and presses "With 2 below".
- Right: that press is stopped once. NOTES.md says so of people who join while the card is open, "so that nobody is marked unseen". It is stopped if Di's row stayed in view.
- Seen: Di, Flo and Hal are marked, with no notice. Hal's name wasn't on Ada's screen, and he no longer holds up the move. It's the same on a list of 11, if a search hid Di when Hal joined.
- Also seen, with no extra people: Hal is added under Di while the card is open. 11 minutes later, Ada marks Bo and presses "Mark whole team", which gives "4 of 4 told" with no stop. Hal was listed that time. After 1 minute, the same press is stopped.

**6. Clicking in a filled person field and pressing Enter swaps in someone else.**
- Input: open "Edit Flo" on the chart. Click in "Reports to", which has Di. Type nothing, and press Enter to save. The form stays open, so press Enter again.
- Right: Flo still reports to Di, as she does if the field is reached by Tab. The field has Di's whole name, and the planner chose nobody else.
- Seen: the click lists the others with Ada highlighted, since she's first in the alphabet. The first Enter changes the field to Ada, and the second puts Flo under Ada on everyone's chart. In "Edit Ed's move", a click and Enter likewise changed "Will report to" from Gus to Ada.

**7. An employee can tell whose move is hidden by timing a refusal, once thousands are marked.**
- Input: Gus and eight leaders report to Ada, and one leader has 9,000 reports. That leader's move is sent to Ada, who marks the leader and the whole team. Gus posts `{"seen": {"id": ID, "proposal": {"new_boss": 1, "manager": 1}}, "person": 1}` to /_calls/conversations/undo_mark 1,000 times for each leader, in random order, which takes 9 seconds.
- Right: no leader stands out, by rules 1 and 15. The limit that rule 1 allows is for live updates, and doesn't show whose move it is.
- Seen: every reply is the same 404, but the mover's median is 100 µs slower, in about 1 ms. The rest are within 11 µs. Nobody stood out before the move or before the marks. With 3,000 marks it was 25 µs, and with 1,000 I couldn't tell. This was on loopback, so a real network would need more tries.

### Gaps for the owner to decide
Each was seen, and may be deliberate.
- **Choosing who moves replaces a manager who was already chosen.** In a new move, choose Cy as "Manager who tells them", and then Ed as "Who moves". Cy becomes Bo with no notice, so the move can go to the boss whom the planner meant to avoid.
- **Pasting people again with their addresses adds them twice.** After importing Hal under Bo and Ivy under Cy with no addresses, the same rows with an Email column gave "Added 2 people.", and head counts that include both copies. They're taken for namesakes, though each has the same manager.
- **Nobody can take the top person's place.** They can't be moved or removed, nobody can be added above them, and nobody's manager can be cleared. So a new chief executive can't be announced, and has to take over the old one's row.
- **A browser's history shows whose move was being drafted.** "Draft a move" on Ed's place in the chart opens /plan?draft_for=5, and any employee can open /?person=5. That matters on a shared computer.
- **An upgrade leaves the two holes that README.md names.** In data from 89b6ddb, a move that had followed its manager's changed address was still shown there. An old invitation outlived its disabled sender, and its new planner read the plan.
- **A chart that's left open keeps its "Moved" marks** past two weeks, until it's reloaded.

### What I tried, and found right
- **Data from earlier releases,** 89b6ddb and cefddae, one stopped and one killed. The chart, plan, announcements, accounts and sessions all came through. Old pages were told to reload, and going back to the old release was refused.
- **The store:** a journal cut short at three places, and a second server on one folder. Each refused to start, and said why.
- **Accounts:** restarting doesn't bring back a demoted or disabled first planner, and ADMIN_EMAIL doesn't promote an invited address. An invitation outlasts a restart. Eight odd addresses that the chart takes could all join.
- **Sessions in Chromium:** one that ends over an open move's form hides it, and gives it back after signing in. Signing out clears the other tab, Back and the browser's storage. An employee who's removed loses the open chart.
- **The board:** Send, Discard and Take back, with their dialog open as the card changes wave or the wave grows. Each says that nothing was done.
- **Text:** searches for names with ø, ł, ß, İ, curly apostrophes, Greek, Chinese and emoji, and an announcement of 100-letter names at 360 pixels. No call's address has a person's id, and a mail's headers show no counter.
- **Size:** 5,000 direct reports, a line 2,000 deep, and 2,000 moves among 10,000 people. No screen took over 4 seconds to open.

I didn't try backups, a real proxy, many open pages at once, or any browser but Chromium.
