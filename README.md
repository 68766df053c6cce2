# Card Sorting Study

A page for learning how visitors would group a website's topics. Participants take turns sorting cards on one device. The page finds the groups that they agree on and the topics that have no home, and proposes a set of menus. It has no server, and keeps the open study in the browser, along with any that are put away.

It's written in Stet, whose pages are experimental. It has only been tried in Chromium.

    stet run --watch    # serves the page
    stet test --scripts # runs the tests
    stet prove          # proves the claims
    stet release        # writes the site to site/dist

## Limits

- The lock only holds inside the page. Nothing is encrypted, so the developer tools show the sorts and the passcodes. Copied menus stay on the clipboard, and a downloaded study on the device.
- The page can't tell who arrives within three minutes of a participant leaving, so that person sees the unfinished sort.
- Any change to the topics, even to their order, erases the sorts, after asking.
- A group needs no least number of people. If one person in twenty placed two cards, and put them together, that's a group at 100%, whose topics are marked unfamiliar.
- A saved study that can't be read isn't offered as a download, since it may have been locked. The page warns and shows the example. At the next change the warning goes, and the old text, with any studies that were put away, is kept where only the developer tools reach it.
- Letters that only look alike, such as a Latin and a Cyrillic "a", may make two cards.
- A study can only be brought back while the open one is unlocked. If that one's passcode is lost too, it has to be put away first, which needs storage that works.
- A release from before the proposal could be chosen forgets the choice at its next save, and the study then opens on its cut.
- A release from before sorts could be reopened takes a reopened turn for a new one, and would count it as a second sort. So don't roll back to one during such a turn, or leave one open in a tab.
- Studies that are put away share the browser's storage, of about 5 MB, and leave it only by being brought back. A release from before they existed drops them at its next save, so don't roll back to one or leave one open in a tab.

These faults are known, and haven't been mended:

- In a tie, a name that starts with an accent comes after Z.
- One person's "FOOD" wins over nine people's "Food".
- On a phone, a name of over about 30 characters pushes the cover off the screen's sides.
- Removing the later of two identical sorts removes the earlier.
- From its fourth press, Escape doesn't dismiss "Discard what you've typed?".
- A passcode depends on how its accent was typed.
- The thanks stays for its five seconds, even if the sort is reopened.

## Using it

The page opens on an example, whose people are made up.

1. **New study** takes a title and from 3 to 120 topics.
2. **Collect sorts** locks the results behind a passcode. Each participant drags a shuffled deck into columns, names them, and sets aside what they don't know. Taps and the keys work too. A turn that's left for three minutes is covered, and carrying on takes the passcode.
3. **I'm the designer** brings back the results. During a turn, it asks whether to discard that.
   - **Groups** has the tree of clusters, each join's counts, the proposal's groups and average match, and the topics to think about.
   - **Pairs** has every pair's counts, and what each person did with it. In a wide window those details stay in view beside the heat map and the table, and their list scrolls, so picking a pair moves nothing. In a narrow one, picking brings them into view.
   - **Menus** has the proposal. Rearrange it, merge one menu into another or pick what people called one, and watch its match with each participant change. The topics to think about are marked against the menus on the board. **Back to the proposal** discards your own menus, after asking, and is one step to undo.
   - **People** has everyone's sort, with each card in the color of its menu and marked with its number.

**More** downloads the pairs as CSV, or the whole study, which **Open** reads back.

Between turns, a wrong passcode for the results offers **I've lost it**, which puts the study away under its passcode and opens its title and topics afresh. **Bring back a locked study**, in More or in the notice on a study with no sorts, takes that passcode and replaces the open study, asking just when Open would. If several share a passcode, the latest comes back first.

A question that follows the passcode takes its dialog's place, so only one shows at a time.

## Changing a sort after Finish

Between turns, **Reopen the last sort** brings back the sort that was just finished. It takes the designer's passcode each time, since otherwise the next person could see that sort. The button doesn't say whose it is, and the results stay locked.

- Its participant gets their columns, names and cards in the order that they left them, even a column that's empty. Cards that were left in the deck come back as set aside.
- It's then a turn like any other. Finishing it replaces the earlier sort, in the same place on People, and it can be reopened again.
- Until then the earlier sort stays in the study, so it stands if the turn is discarded in any way. The question says so.
- It can be reopened until someone else starts a turn, or the study is unlocked or put away. A reload, or discarding the changes, doesn't end that.
- Reopening, or finishing again, is taken back if it can't be saved, and the page says so.
- The results follow the changed sort. The designer's own menus and choice of proposal stay as they are.

## Choosing the proposal

Groups and Menus both offer three ways. A *stage* is the tree before any join, or after each join in turn, and the stages end before a join at which nobody put a pair together. A stage's *score* is the unrounded mean of the match percents that are shown for the participants, or 0 if nobody has one.

- **Best fit** is the stage with the highest score, and the earlier one in a tie.
- **A number of menus** is the same among the stages that have just that many. The numbers offered run from the last stage's to the most that any has, but never include 0. If the chosen one stops being offered, the page uses the nearest, says so and keeps the choice.
- **A cut** makes the joins that reach its percent. Moving the slider chooses it.

The choice is saved, downloaded and put away with the study, and never changes the designer's own menus. A new study, the example and a study whose topics have changed start on Best fit. One from before there was a choice opens on its own cut.

## The rules that it keeps

The rules are in site/src, and the screens in site/src/views. The proofs are about the rules, and they all leave out these things, which are only tested:

- **The screens:** what they draw or download, and that a press reaches the right rule with the right values. Page tests read back the figures, lists and drawings of a study that was worked out by hand.
- **Saving:** that a study reads back as it was saved, and what happens after a reload, a crash, a failed save or a change in another tab.
- **Wording:** which topics or names count as blank, or as the same. Case, spacing, how an accent was typed and invisible characters are ignored. Letters that only look alike aren't caught, and nor is a joiner after a character that isn't ASCII, which may change how that's drawn.
- **Panics:** that none happens, under random use and on the largest study.

**Participants never see an earlier person's sort** (room.stet, state.stet). The first two limits above are the exceptions.
- Proved: while the study is locked, the screens are given only its title and topics, the current turn, and whether a sort was just finished. Of a covered turn, they're given only the participant's name, and whether it was reopened.
- Proved: a new turn starts with every card in the deck and no columns, in an order that owes nothing to the earlier sorts. A turn is cleared when it ends.
- Proved: reopening the last sort takes the passcode. It's up to the designer to give that just for the person who made it.
- Proved: the lock opens only for the passcode, or by putting the study away, which leaves only its title and topics.
- Proved: the step that uncovers a turn is only taken when the turn begins, or for the passcode. That nothing else uncovers one is only tested.
- Checked by the compiler: only state.stet can read the browser's storage or the designer's earlier menus, or ask a question.
- Checked at run time: locking, putting a study away, and starting, reopening, finishing or discarding a turn are taken back if they can't be saved, and the page says so. It's proved that nobody is thanked unless that check has reported a save.
- Tested: that the deck is shuffled afresh for each turn, and that nothing else gives a sort away. Apart from the button that reopens the last sort, a participant's screens read the same whatever was sorted before, and whatever the designer did or left open. So do the screens after a lost passcode. Other tabs lock too, and a question goes when another tab changes the study or the turn is covered.
- Tested: that an unfinished sort is covered after a reload, a change in another tab, or three minutes with no key, click, tap, drag or scroll, even if the device slept through them. A later press neither keeps it uncovered nor changes it.
- Tested by killing Chromium (test/crash.py): after a crash, the page doesn't draw an older screen while its latest save is being put back. That relies on the order of two reads, which Stet doesn't promise.

**A locked study is safe from anyone without its passcode, and open to whoever has it** (room.stet, state.stet).
- Proved: without its passcode, no step loses or changes a study that's locked or put away. The one exception is finishing a turn, which adds its sort or replaces the one that was reopened.
- Proved: the right passcode opens a locked study as it was, and a wrong one changes nothing. During a turn, opening it discards that turn.
- Proved: a study is put away whole, and only between turns. A passcode brings back the latest study that was put away under it, and the others stay.
- Proved: putting a study away and discarding a turn each come after a yes. That the right question was asked is only tested.
- Tested: that every locked screen takes the passcode, even if nothing can be saved. That studies which are put away are offered, and that bringing one back asks before it replaces any work.

**A sort is kept as it was made** (piles.stet, changes.stet, study.stet, room.stet).
- Proved: a card lands where it was put. Moving it, or adding, naming or removing a column, leaves the other cards and columns as they were.
- Proved: a turn can be finished just when a card is placed and each column with cards has a name. Finishing a new turn adds its sort to the study once.
- Proved: locking, unlocking, other people's turns and changes to the menus keep every sort. The designer's menus, cut and choice outlast a new sort, a removed sort and a new title.
- Proved: short of changing the topics or the study, the designer's own menus only give way to the proposal after a yes, or by Undo or Redo. That the right question was asked, and that a no changes nothing, are only tested. So are the questions before the topics change or the study is replaced.
- Removing a sort removes just that one. It's proved that one sort goes and the others stay, but not which goes if two are identical, name and all.
- Tested: that a study isn't replaced without a yes, and that without one a form never changes a title or topics that it wasn't opened on.

**However often a sort is reopened, it counts once, as it was last finished. Reopening never loses it, or changes anyone else's** (room.stet, sorting.stet).
- Proved: reopening a sort, changing it and discarding the changes all leave the study as it was. Finishing it again replaces the last sort, and keeps the other sorts, the designer's menus and their choice.
- Proved: a reopened sort has its participant, columns, names and cards in order, with nothing in the deck. If it's finished with no change, it's the same sort.
- Proved: between turns, the passcode reopens the last sort from when it's finished until a new turn starts or the study is unlocked or put away, and at no other time.
- Tested: that the results follow the changed sort, and that a tab which is behind neither reopens someone else's sort nor finishes one twice. That random steps end with the same sorts as a simple model.

**A pair's agreement counts only people who placed both cards, and its counts are exact** (agreement.stet, fit.stet).
- Proved: a pair's two counts are the number of people who put both cards in one column, and the number who placed both. Someone who sets either card aside changes neither, and nor does the order of the turns. The rows for the table and the CSV have each pair once, with its own figures.
- Proved: a group's agreement pools the counts of its pairs. A participant's match is the pairs that both they and the menus put together, out of those that either does, among the cards that they placed.
- Proved: a percent is within half a point of its fraction, and the average match is within half a point of the mean of the participants' percents.
- Tested: which topics are called torn or unfamiliar.

**No cut or number of menus gives a higher average match than Best fit** (stages.stet, fit.stet, study.stet, and their lemmas in site/src/proofs).
- Proved: that rule, where having no average counts as 0. Groups, Menus and the numbers on offer are all given the same average for the same proposal.
- Proved: the stages end where "Choosing the proposal" says, and each of its three ways picks the stage that it describes, including the nearest number when the chosen one isn't offered. The stages are the same whoever went first.
- Proved: a stage counts its clusters of two or more as menus, and its other topics as having no home.
- Proved: choosing changes neither the sorts nor the designer's menus. A new study, or one whose topics change, is on Best fit.
- Tested: that every cut and every number on offer has a stage, and that a simple model finds the same ones. That a study from before there was a choice opens on its cut.

**Every topic appears once in the proposed menus** (brief.stet, piles.stet, proposal.stet).
- Proved: in the proposal, and after any rearranging or merging, each topic is in exactly one place, where "No home" counts as one. No topic is blank, and no two have the same wording.
- Proved: two topics share a proposed menu just when they share a cluster at the chosen stage. A topic has no home just when it's alone there.
- Proved: a merge puts one menu's topics, in order, at the end of another, which keeps its name. The other menus stay as they were.
- Checked at run time: a file or a saved study is refused if it loses or repeats a card. So is a file with a blank or repeated topic.
- Tested: the menus' names and order, and that those don't depend on who went first. That no menu is proposed empty or with another's name. What people called a menu, and what's one step to undo.

**No proposed menu takes a name from another that had more votes for it, unless that one got a name with at least as many** (naming.stet).
- Proved: that rule, of the step that pairs menus with names once their votes are counted. That step gives no menu two names, and no name to two menus.
- Tested: counting the votes, and putting each name on its menu. That the rule holds of the whole proposal, and that a simple model gives the same names.

**Ties are settled the same way each time** (tree.stet, naming.stet). The highest agreement joins first, compared as an exact fraction. A tie goes to the join that has more counts behind it, and then to the topics that are listed earlier.
- Proved: each card starts alone, and each join is the one winner by that rule among all the pairs of clusters. It changes no other cluster, and joining goes on until one is left. The whole tree is the same whoever went first.
- Proved: a cut stops at the first join whose unrounded agreement is below its percent.
- Tested: that a simple model finds the same groups, and that agreement never rises toward the root. That a tied name goes to the earlier menu, and that a menu's tied names go by the alphabet, though only names with no accents are tried.

**The page's own words and figures keep their order beside Arabic or Hebrew** (views/typed.stet). Among them, a title, topic or name runs in its own direction, and a list of those runs from left to right.
- Tested in Chromium (test/direction.py): that each screen, the heat map's tips, and each menu or question that has a title or a name, are drawn in the order that they're written.
- Tested: that what's saved, downloaded or copied gains no characters. Only the text of a tip or a question has invisible marks round such a name.

## Where the brief was silent

- Two clusters' agreement pools the counts of the pairs between them, so a pair that few people placed carries little weight beside the others. The slider starts at 60%, and stays where it was left while another way is chosen. The tree's line then marks the last join that was made, and isn't drawn if none was.
- A topic has **no home** if it's in no group. Otherwise it's **unfamiliar** if at least half of the people set it aside, or **torn** if its agreement with another group reaches 33%. Groups judges that by the proposal, and Menus by the board.
- A column is **like** a menu if they share at least a third of the topics that either has, and that share is its **vote** for its own name. The proposal's names are settled across all its menus at once. The menu and name with the most votes go together first, then the most among those that are left. A tie goes to the earlier menu, and then by the alphabet. A menu with no name left gets a stand-in, such as "Menu 2".
- **What people called it** lists the names of those columns, by how many people used each and then by the alphabet. Names that read the same are one, and a person counts once for each. Any can be picked, even if another menu has it.
- A merge puts a menu's topics, in order, at the end of another, which keeps its name. A merge or a picked name is one step to undo, and makes the menus the designer's own. Choosing a proposal isn't a step to undo.
- A participant's **match** is the pairs that both they and the menus put together, out of those that either does. Cards that they set aside don't count, and topics with no home aren't together.
- To finish, a participant has to place a card and name each column that they've used. Cards left in the deck count as set aside.
- Changing the topics erases the sorts and the menus, after asking, since people sorted the old cards. Only the example is replaced with no question, and only if it has no title, sort or menus of yours.
- If another tab changes the title or topics while a study's form is open, saving that form asks first, even over the example. The one question names the study that's open now, and says if its sorts would be erased. A no keeps what was typed, and a yes to the Edit form saves just the fields that were edited.
- The browser asks before a reload loses what's been typed in a study's form, or a change that wasn't saved. A handover in another tab closes that form without asking.
- Sorts can't be collected while the browser's storage is full or turned off. The designer can still unlock a study, even during a turn, or bring one back, and download it. A change that wasn't saved stays in its tab, until a reload or another tab's save. So a reload then locks the study again, or puts it away again, and a turn that the designer discarded comes back covered. A sort that could be reopened before that unlocking can be again.
- A mouse that only moves doesn't restart a turn's three minutes. A key or a click in a dialog over the sorting screen does.
- A step is dropped if another tab has changed the study and this one hadn't shown that yet. The tab catches up instead.
- If an earlier release saved a study with blank or repeated topics, its topics are numbered, as in "1. A" and "2. A", so that its sorts aren't lost.

## Stet's parts

It uses the look, sortable, data_table, undo, uploads, icons, avatar, dialog, toasts, tabs, menus and tooltips. These were left:

- **tree_view** draws an outline, which can't show the agreement at which two branches meet. The tree is an SVG.
- **data_table** lists the pairs, but doesn't draw their heat map, which is a triangle with its labels on the slope. The numbers of menus and what people called one are things to pick, so they're a select and a menu.
- **zoomable** would shrink a large tree or heat map to fit. They scroll instead, so their labels stay readable.
- **panes** fill a fixed area, and these screens scroll and stack on a phone.
- **combobox** could suggest column names, but that would lead the participants.
- **shortcuts** would have only Undo and Redo to run, and those have buttons.
