# Waves

Waves is a company chart that reveals a reorganization gradually, so that each person hears about their own move before their colleagues can see it. It's a web app with its own server, and three kinds of people use it.

- **A planner** enters who reports to whom, drafts the moves, and sends each one to a manager to deliver. The app puts the moves in waves, shows which must wait for others, flags a plan that would end in a loop, and previews the result.
- **A manager** gets a mail, reads the move in the app, tells the person and then their team, and confirms it.
- **An employee** sees the chart, its head counts and the announcements, which have only the confirmed moves in them.

## Try it
You need Stet, and Node 22.15 or later. Start the server from this folder:

    ADMIN_EMAIL=you@example.com ADMIN_PASSWORD=choose-a-long-one stet run --watch

You'll play three people, so use a separate browser or browser profile for each. With no mail settings, every mail is printed in the terminal.

1. **As the planner,** open http://127.0.0.1:8081, and sign in with that address and password. Press "Try a sample company", which enters 32 people and drafts eight moves.
2. Open "Plan". Press "Send" on Carmen Ortiz's card, and then "Send now". Her move goes to Walter Kim, who is to deliver it.
3. **As Liam, an employee,** open the same address and press "Create an account". Enter liam@example.com, a name and a password, and press "Join". Enter the code that's printed in the terminal, and press "Join" again. His chart has 8 people in Revenue and 7 in Operations, and "Announced" is empty.
4. **As Walter,** create an account for walter@example.com in the same way, and open "Conversations". Press "Mark told" beside "1. Tell Carmen Ortiz", and then "Mark whole team". Press "Confirm Carmen Ortiz's move", and then "Yes, announce it".
5. **As Liam again,** see that "Announced" now has Carmen's move from Victor Osei to Ingrid Solberg. She took her one report with her, so his chart has 10 people in Revenue and 5 in Operations.

Before you enter a real company, press "Remove the sample" under the planner's chart. The server keeps its data in the folder data/.

## Using it
NOTES.md has the finer rules.

**Entering people.** Add them one at a time on the chart, or paste a spreadsheet's cells or a CSV into "Import people". The first line's headings can be Name, Manager, Title, Team and Email, in any order and case, and the first two are required. A cell can't span lines, even in quotation marks. If a row has a mistake, or any other column has something in it, nobody is added and the refusal says where to look.

**Accounts.** Anyone may create an account, and it shows the chart while its address belongs to someone on it. Under "Accounts", planners invite people, appoint more planners, and demote or disable each other. A planner needn't be on the chart. An invitation's link lasts a week, and after that its person can't get in until it's sent again or withdrawn.

**Telling a team first.** A team goes with its leader, so a new draft has "Tell their team first" on. The manager marks the mover as told, and then a person, a branch or the whole team at a time. The move can't be confirmed until everyone on the team is told, or a planner has excused them under "Who's who" on the board. Someone who won't simply go with the leader has a note, such as "Own move: to Gus" or "Goes with Di", and still has to be told or excused.

## What's proved, and what's only tested
The proofs are about the server, and say what it never does. Here, a move's manager is the one who delivers it.

- **The chart is one tree.** It never has a loop, a second top or a missing boss.
- **A move waits for its manager.** While someone has a planned move, their boss changes only when the manager that it was sent to confirms it, and then they get just what it said. No step of planning changes the chart.
- **Only planners change the chart or the plan,** apart from a manager's marks and confirmations. Nobody is assigned their own move, and a move doesn't stay sent once its manager's address changes.
- **A team hears first.** With that choice on, a move can't be confirmed until everyone below its mover, other than its manager, is marked as told or excused. Nobody is marked before the mover, and changing the new boss or the new title clears the marks.
- **Each confirmation adds exactly one announcement,** with the right people, title and time. It never changes, and goes only if the sample is removed.
- **The chart stays in the company.** It and the announcements go only to a planner, or to an account whose address is on the chart.
- **Unconfirmed moves don't show through.** They make no difference to the chart, its head counts or the announcements. Unless you're a planner, a move that wasn't sent to you makes no difference to your conversations, or to the answer when you mark, undo or confirm.

Those proofs trust planners, who can turn off "Tell their team first", or discard a move and correct the chart by hand. They trust Stet to make changes one at a time, to say who is signed in, and to keep others out of the planners' calls. They say nothing of crashes or timing.

The server also checks on every change that everyone in a move is on the chart, and that an account keeps its own address. Take everything else as only tested, including all of the page.

- Generated reorganizations of seven people are compared with a plain model. That tests that fair changes are accepted, and that the head counts, announcements, teams, notes and board are right. The waves are tried on every plan for five people.
- Scenes are played with a move and without it, to test that no other reply to an outsider gives the move away.
- Invitations and roles are compared with a model of their own, and so is the notice about someone who has just joined a team. Imports are tried with generated columns and quotation marks.
- Other scenes cover passwords, mail, two managers at once, stale screens, lost replies and crashes. Chromium measures the layout in windows from 360 pixels up.
- The server is tried with 10,000 people, and the page with a team of 1,003.

`stet prove --thorough` runs the proofs, and `stet test --thorough --scripts` runs the tests.

## Known limits

### Secrecy
- **Timing can show that a move exists.** An employee who times thousands of refusals can tell whose move is hidden, once thousands of people are marked as told of it. With 9,000 marks on a local connection, that refusal took 0.1 ms longer than the usual 1 ms. A live update's timing also shows that something was saved, though not what. With 10,000 people, it takes about 10 ms after a draft, and otherwise 1 ms.
- **An address on the wrong row can send someone their own move,** with no warning, since a move goes to whichever account has its manager's address. A team's name or another move's talking points can give a move away too.
- **A browser's history shows whose move was being drafted,** if the planner began from that person's place on the chart. That matters on a shared computer.

### Planning
- **A manager only gets notes about moves that are sent to them,** so they may tell someone that they go with their leader when they don't. Check "Who's who", which has every note, before a team is briefed.
- **Renaming someone doesn't count as changing a move.** If you reuse the new boss's row for a successor, the marks stay, and the announcement has the new name.
- **Choosing "Who moves" replaces a manager who was already chosen** with the mover's present boss, and gives no notice.
- **A planner isn't told when a manager's mail bounces.** Only the server's log says so.
- **A wave of over 2 MB can't be sent with its one button,** as with 1,100 moves that each have 2,000 characters of talking points.

### The chart and the page
- **Nobody can take the top person's place.** A new chief executive has to take over the old one's row, and can't be announced.
- **Real people who are added to the sample are removed with it,** and there's no way back.
- **Pasting people again with their addresses adds them twice,** if they had none before, since they're taken for namesakes.
- **People who are alike in name, title and manager can't be told apart** until they have addresses.
- **A search can miss a name that was saved with two spaces in it,** though the page shows only one. Typing "Jo King" then doesn't find her, and Enter may choose Jo Kingston.
- **The outline's indent pushes its rows out of view** from about 12 levels deep.
- **An open page can be behind.** The board can take 2 seconds to show a change, and a chart keeps its "Moved" badges past their two weeks until it's reloaded.
- **Stet's pages are experimental,** and this one has only been tried in Chromium.

### Upgrading
Back up first, since an earlier release may refuse data that a later one has saved. A page that was left open may need a reload. An upgrade doesn't repair old data, so check for these:

- Moves from before "Tell their team first" existed have it off.
- An earlier release let a sent move follow its manager's changed address. It stays at the new address until you take it back.
- An invitation from before the app saved senders outlasts its sender's being demoted or disabled. One from before it saved ages counts as working, however old it is. Send those again, or withdraw them.
- An earlier release let a planner be removed from the chart. They stay a planner until you demote or disable them.

## Putting it online
For a hosting service, run `stet release --verify --target x86_64-linux-gnu` and then `stet deploy docker`, which adds a Dockerfile and out/backup. Ship everything in out/, and give it these settings.

- HOST=0.0.0.0 serves other machines, and PORT is 8080 by default. HOSTS lists the names that people call it by, such as waves.example.com, separated by commas. The server refuses any other, apart from an address or a local name such as localhost.
- STET_BEHIND_PROXY=https says that a proxy in front of it handles TLS. With no proxy, as on a local network, set it to `none`. Passwords and cookies then travel unencrypted.
- DATA is the folder that it saves in, which has to be on a disk that lasts. After the first start, set DATA_THERE=1, so that it won't start empty if that disk is missing. Back it up with `out/backup --from FOLDER --to NEW_FOLDER`, and never with cp.
- ADMIN_EMAIL and ADMIN_PASSWORD add the first planner. Use an address that's yours, since its mail can reset the password. If no planner can sign in, a new address adds another.
- SMTP is the mail relay's HOST:PORT, and SMTP_LOGIN is user:password@HOST if it needs a login. MAIL_FROM is the sender's address, and SITE_URL is where a mail's links lead.

## Reading the code
The server is in src/, the page is in site/src/, and what both use is in share/. Start at src/state.stet, which has the data and its rules. org.stet keeps the tree, waves.stet works out the order, and briefing.stet finds a move's team and who has heard. access.stet says who may see a move, and secrecy.stet proves that the replies above don't depend on hidden ones. AGENTS.md says what to keep to when you change it.

The page uses Stet's look, tree_view, data_table, combobox, dialog, menus and toasts. It leaves out these parts:

- It doesn't use zoomable, since the chart shows one team at a time at a readable size, or panes, since the outline gives way to the search on a phone.
- It doesn't use sortable or tree_view's movable, since the order is worked out, and a stray drag would publish a change.
- The person field is built on Combobox, since SelectField holds text and an id is a number.
- A team's list is a grouped data_table, since tree_view keeps a row to one line and only shows its buttons under the pointer.
- It doesn't use uploads, since a spreadsheet's cells are pasted.
