# Waves

A company chart that reveals a reorganization gradually, so that each person hears about their own move before their colleagues can see it.

- **A planner** enters or imports who reports to whom, drafts the moves, and previews the result. The app puts the moves in waves, shows which must wait for others, and flags a plan that would end in a loop. The planner sends each wave to its managers.
- **A manager** gets a mail, reads the move and its talking points, tells the person and then their team, and confirms.
- **Employees** see the chart, its head counts and the announcements, with only the confirmed moves in them.

## Starting it
It's written in Stet, and needs Node 22.15 or later.

    ADMIN_EMAIL=you@example.com ADMIN_PASSWORD=choose-a-long-one stet run --watch

Open http://127.0.0.1:8081 and sign in with those, as the first planner. The empty chart offers a sample company. Everyone else creates an account with the address that the chart has for them, such as the sample's walter@example.com. With no mail settings, their code is printed in the terminal. Planners can appoint more planners, and can demote or disable each other. A planner needn't be on the chart, so one has to be demoted or disabled before they can be removed from it.

Demoting or disabling a planner withdraws the invitations that they sent and nobody has accepted. Invitations from before the app saved their senders stay, whoever sent them. Withdraw those by hand under Accounts, or send them again.

An invitation's link lasts a week. Once it has expired, that person can't get in, so no move can be sent to them, and any that they have is Blocked. Invite them again under Accounts, or withdraw the invitation so that they can create an account. **An invitation from before the app saved their ages counts as working,** however old it is, so send those again or withdraw them.

When two people have the same name, a planner's forms also show each one's manager and address. People who are alike in name, title and manager need an address to be told apart.

## Telling a team first
A team goes with its leader, so a new draft has "Tell their team first" on. The manager's card then lists everyone below the mover. The manager marks the mover as told, and then a person, a branch or the whole team at a time. The move can't be confirmed until each of them is told, or a planner has excused them under "Who's who" on the board. If someone joins the team while the manager's page is open, the first press that would mark them along with others marks nobody, and names them.

Not everyone on a list goes with its leader. Someone who has a move of their own has a note such as "Own move: to Gus", anyone below them has "Goes with Di", and a line above the list counts the notes. They still have to be told or excused. **A manager only gets notes about moves that are sent to them,** since any other move is a secret from them. So check "Who's who", which has every note, before a team is briefed.

Moves that were saved before this choice existed have it off. Back up before upgrading, since an earlier release may refuse data that this one has saved.

## Importing people
Paste a spreadsheet's cells or a CSV into "Import people". The first line's headings can be **Name, Manager, Title, Team and Email**, in any order and case, and with spaces around them. Name and Manager are required.

If any other column has something in it below the first line, the import is refused and nobody is added. The refusal names each such heading, or the column's number from 1 if its heading is blank, and what was pasted stays in the box. Any other column with only blank cells is ignored.

**A cell can't span lines,** even in quotation marks. If a quotation mark opens a cell and isn't closed on that line, as a ditto mark isn't, the import is refused and names the first such line. So take the line breaks out of a spreadsheet's cells before copying them.

## What's proved, and what's tested
The proofs are about the server, and say what it never does. That it accepts fair changes, and that the page shows and sends the right things, is only tested. Below, a move's "manager" is the one who delivers it, and its "new boss" is whom the person will report to.

Proved about the chart and the plan:
- The chart never has a loop, a second top or a missing boss.
- While someone has a planned move, their boss changes only when the manager that it was sent to confirms it. So does their title, if the move has a new one. They then get just what the move said.
- Drafting, revising, sending, taking back or discarding a move changes nothing on the chart. Nor does marking, excusing or undoing either.
- Only a planner changes the chart or the plan, or excuses anyone. The exceptions are a manager's marks and confirmations.
- Nobody is assigned their own move.
- When someone's address is changed, removed or added, the moves that were sent to them become drafts, with the same words, marks and excuses.
- Nothing changes both the chart and the plan, except a confirmation, a change of address, and loading or removing the sample.
- The sample only goes in an empty chart, and a chart that's emptied stops being the sample. Until then, **real people who are added to the sample are removed with it.**
- Only a planner changes the name or address that's saved for someone else's account.

Proved about telling a team first:
- A move that tells its team first can't be confirmed until everyone below its mover, at any depth, is marked as told or is excused. That leaves out only its manager.
- Nobody on the team is marked before the mover, or stays marked once the mover's mark is undone.
- A new move has no marks, and changing its new boss or new title clears them. Otherwise only its manager changes them.
- Nobody can be marked while a move is on hold, which is when confirming it would make a loop.
- Marking covers only the people whom the page asked to mark.
- An "Own move" note names the new boss in that person's unconfirmed move. A "Goes with" note names someone who has an unconfirmed move. Both use today's names. Who gets a note, and that "Goes with" names the right mover, are only tested.
- Adding the notes to a list changes nothing else in it.

Proved about announcements:
- A confirmation adds exactly one announcement, and nothing else adds any. It never changes, and goes only if the sample is removed.
- It's saved with the person's name, their old and new boss, any new title, who told them, and the time. That it names the right teams is only tested.

Proved about who sees what:
- The chart and the announcements go only to a planner, or to an account whose address is on the chart.
- Unconfirmed moves make no difference to the chart, its head counts, the announcements, or what an account is told about itself.
- An account's conversations have only moves that were sent to the person who now has its address. It can mark, undo and confirm only those. That addresses match whatever their case is only tested.
- Marking, undoing and confirming are refused unless the page's copy of the move is up to date. Renaming a person or a team doesn't count as changing the move.
- Unless you're a planner, a move that wasn't sent to you makes no difference to your conversations, with their teams, marks and notes. Nor does it affect the answer when you mark, undo or confirm, or what your confirmation publishes. So a right guess at a move is refused just as a wrong one is.
- Every request reads a move's contents through one function, which gives them only to a planner or the manager that it was sent to. That alone doesn't hide that a move exists, or whom it involves, so see the first item under "Only tested".

Where those proofs stop:
- **They trust planners.** A planner can turn off "Tell their team first", or discard a move and correct the chart by hand. A move goes to whichever account has its manager's address, even if that's the moved person's. A team's name or another move's talking points can give a move away. Who gets to be a planner is only tested.
- **They trust Stet** to make changes one at a time, to say who is signed in, and to keep others out of the planners' calls.
- **They say nothing of crashes or timing.** The timing of live updates can show that something was saved, as NOTES.md explains.
- **They don't repair old data.** An earlier release let a sent move follow its manager's changed address. Such a move stays at the new address until it's taken back.

Checked on every change, and tested: everyone in a move is on the chart, and an account keeps its own address.

Only tested:
- That no other reply, id or refusal shows that a move exists, such as those of the planners' calls and of signing in. Scenes are played with a move and without it, and outsiders' replies are compared. Another looks for a move's words in the log and the mail.
- That fair changes are accepted, and that the head counts, announcements and conversations are shown right. Generated reorganizations of a seven-person company, with new addresses and disabled accounts, are compared with a plain model.
- That a team's list has the right people and its progress the right counts, that only people on it can be marked or excused, that excuses outlast changes to the plan, and that a team that has heard can be confirmed. That's by the same model. Scenes test the warnings, that marks send no mail, and that a branch or the whole team means just the people whom the screen listed.
- That a press for a branch or a team is stopped just when it would mark a newcomer who hasn't been pointed out. The page does that by itself, and is compared with a model of its own, on generated hires and departures that are hidden from the manager.
- That just the right people have notes, that "Goes with" names the nearest mover above them and below the card's own, and that notes make no difference to confirming. That's by the same model. Scenes test the line's count, that notes keep up without a reload, and that 1,002 of them with names of 100 letters fit a window of 360 pixels.
- That nothing is sent to a manager who can't sign in, and that the board's counts and badges say just which moves can be confirmed. That's by the same model, apart from expired invitations. For those, whether a move can be sent is compared with whether its manager can really get in, after generated changes to accounts, and scenes test the board and Accounts. An open board can take 2 seconds to notice that an account was disabled or enabled elsewhere, or that an invitation has expired.
- Invitations and withdrawing them, roles and passwords. That a disabled or demoted planner's invitations let nobody in is compared with a model of its own, on generated changes to four accounts. The search for requests that break a rule can't read a mailed code, so only scenes set a password by one.
- That someone who has just been removed sees neither the chart nor the plan. That's tried after the same generated changes to accounts.
- The waves and waits, on every plan for every shape of five-person company.
- That a search lists first the person whose whole name was typed, on generated companies, and that a move's open form outlasts generated changes by another planner.
- That Enter keeps whoever is in a person field, in each such field and however it was entered.
- That each field for choosing a person tells namesakes apart, on generated names in a window of 360 pixels, and that an employee isn't sent their addresses.
- That an import saves every cell that was pasted, or names the columns that it can't, on generated mixes of columns. That it adds one person for each filled line, or names the first that leaves a cell open, on generated quotation marks with each separator.
- That the chart and the preview fit their panel. They're measured in Chromium, with generated companies, names of 100 letters and windows from 360 pixels up.
- Two managers at once, stale screens, lost replies, crashes, mail, the rest of the import, and all of the page. The server is tried with 10,000 people and a team of 9,998. The page is tried with small companies, and with a team of 1,003 in a window of 360 pixels.

`stet prove --thorough` and `stet test --thorough --scripts` run all of that. REVIEWS.md has the bugs that reviews have found in spite of those tests.

## Reading the code
Start at src/state.stet, which has the data and its rules. org.stet keeps the tree, briefing.stet finds a move's team and who has heard, other_news.stet adds the notes, access.stet says who may see a move, secrecy.stet proves that no one else can tell, and waves.stet works out the order. The screens are in site/src/.

The page uses Stet's look, tree_view, data_table, combobox, dialog, menus and toasts. It leaves these:
- zoomable, since the chart shows one team at a time at a readable size, and panes, since the outline gives way to the search on a phone.
- sortable and tree_view's movable, since the order is worked out, and a stray drag would publish a change.
- combobox's SelectField, which holds text where an id is a number. The person field is built on Combobox.
- tree_view for a team's list, since its buttons only show under the pointer and its rows keep to one line. That list is a grouped data_table.
- uploads, since a spreadsheet's cells are pasted.

## Putting it online
Stet's pages are experimental, and `stet doc KNOWN.pages` lists their known bugs.

For a hosting service, run `stet release --verify --target x86_64-linux-gnu` and then `stet deploy docker`, which adds a Dockerfile and out/backup. Ship everything in out/, and give it these settings. `stet doc DEPLOY BACKUPS` has the rest.
- HOST=0.0.0.0 serves other machines, and PORT is 8080 by default. HOSTS lists the names that people call it by, separated by commas, such as notes.example.com or a router's nas.lan or nas.fritz.box. The server refuses any other, apart from an address or a local name such as localhost.
- STET_BEHIND_PROXY=https says that a proxy in front of it handles TLS. With no proxy, as on a local network, set it to `none`. Passwords and cookies then travel unencrypted.
- DATA is the folder that it saves in, which has to be on a disk that lasts. After the first start, set DATA_THERE=1, so that it won't start empty if that disk is missing. Back it up with `out/backup --from FOLDER --to NEW_FOLDER`, and never with cp.
- ADMIN_EMAIL and ADMIN_PASSWORD add the first planner. Use an address that's yours, since its mail can reset the password. If no planner can sign in, a new address adds another.
- SMTP is the mail relay's HOST:PORT, and SMTP_LOGIN is user:password@HOST if it needs a login. MAIL_FROM is the sender's address, and SITE_URL is where a mail's links lead.
